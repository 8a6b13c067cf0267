import shading { vec2 }
import ../money/coins
import ../money/payment { Payment }
import ./market { Errand }

fn sale_in_highcrown(home: Place) -> News {
  errand = Errand { customer: 1, home, stall: 0, price: 1 }
  :sold(
    Sale {
      town: :highcrown,
      errand,
      payment: Payment { paid: [1, 0, 0, 0, 0], change: coins.empty },
    },
    vec2(0, 0),
  )
}

test "a visitor's sale earns one renown, a local's none, and a lost one costs two" {
  var chronicle = Chronicle()
  for _ in 0..5 { chronicle.note(sale_in_highcrown(:eelmarsh)) }
  chronicle.note(sale_in_highcrown(:highcrown))
  chronicle.note(:gave_up(:highcrown))
  expect chronicle.renown == 3
  tally = chronicle.tally(:highcrown)
  expect (tally.sold, tally.lost) == (6, 1)
  expect tally.latest.map(sale => sale.errand.home) == [Place.highcrown, :eelmarsh, :eelmarsh]
}

test "a rank is reached at its renown exactly, and is never lost" {
  var chronicle = Chronicle()
  for _ in 0..199 { chronicle.note(sale_in_highcrown(:eelmarsh)) }
  expect chronicle.rank() == :counter
  chronicle.note(sale_in_highcrown(:eelmarsh))
  for _ in 0..50 { chronicle.note(:gave_up(:highcrown)) }
  expect chronicle.rank() == :changer
}

// The claims about paving rely on `rank`, so each of its steps is spelled out here.
test "each rank begins at its own renown, with its paving and its carts" {
  earned = [0, 199, 200, 799, 800, 1999, 2000, 3999, 4000, 999_999].map(
    renown => Chronicle { ..Chronicle(), renown }.rank()
  )
  expect earned.map(rank => rank.paving) == [260, 260, 370, 370, 480, 480, 600, 600, 900, 900]
  expect earned.map(rank => rank.carts) == [2, 2, 3, 3, 4, 4, 5, 5, 5, 5]
}
