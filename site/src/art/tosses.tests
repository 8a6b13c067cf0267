import ../money/coins { purse_by }
import ../money/ledger { Ledger }
import ../money/payment { Payment }
import ../realm/market { Errand, Sale, Stall }

const stall = Stall { town: :silkmere, slot: 1, till: 1 }
const visitor = vec2(50, 40)

fn tossed_by(news: News) -> Tosses {
  var tosses = Tosses()
  tosses.note(news, Market { ledger: Ledger([]), stalls: [stall] })
  tosses
}

// A mark is paid for something that costs 26, and the change is a bit and a penny.
fn sale(is_selling: Bool) -> News {
  errand = Errand { customer: 2, home: :silkmere, stall: 0, price: 26, is_selling }
  payment = Payment { paid: [0, 0, 0, 1, 0], change: [1, 1, 0, 0, 0] }
  :sold(Sale { town: :silkmere, errand, payment }, visitor)
}

// How many coins of each metal are on their way from one point to another.
fn Tosses.going(self, from: Vec2, to: Vec2) -> Purse {
  purse_by(
    coin => @flying.count(toss => (toss.from, toss.to, toss.color) == (from, to, metals.tint(coin)))
  )
}

test "a sale's own coins are tossed, from the buyer to the seller and back" {
  is_selling = each(false, true)
  tosses = tossed_by(sale(is_selling))
  (buyer, seller) = if is_selling { (stall.at(), visitor) } else { (visitor, stall.at()) }
  expect tosses.going(buyer, seller) == [0, 0, 0, 1, 0]
  expect tosses.going(seller, buyer) == [1, 1, 0, 0, 0]
  expect tosses.flying.size == 3
}

test "a changer tosses what it delivers, and is tossed what it collects" {
  tosses = tossed_by(:swapped(visitor, stall.at(), [10, 0, 9, 0, 0], [0, 0, 0, 0, 1]))
  hand = visitor - vec2(0, 1.5)
  expect tosses.going(hand, stall.at()) == [10, 0, 9, 0, 0]
  expect tosses.going(stall.at(), hand) == [0, 0, 0, 0, 1]
}

test "nothing is tossed for a sale that's given up, or for a cart on the road" {
  expect tossed_by(:gave_up(:silkmere)).flying.is_empty()
  expect tossed_by(:carted(:hoard, :silkmere, [9, 9, 9, 9, 9])).flying.is_empty()
}

test "the payment flies before the change" {
  var tosses = tossed_by(sale(false))
  tosses.age(0.4)
  expect tosses.flying.filter(toss => toss.age > 0).map(toss => toss.to) == [stall.at()]
  tosses.age(0.4)
  expect tosses.flying.filter(toss => toss.age > 0).map(toss => toss.to) == [visitor, visitor]
}

test "even the largest handful has landed within two and a half seconds" {
  var tosses = tossed_by(:swapped(visitor, stall.at(), [300, 0, 0, 0, 0], [0, 100, 0, 0, 0]))
  tosses.age(2.5)
  expect tosses.flying.is_empty()
}
