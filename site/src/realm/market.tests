import ../money/payment

// Silkmere's only stall has purse 1, and its customer has purse 2.
fn one_stall(till: Purse, customer: Purse) -> Market {
  Market { ledger: Ledger([till, customer]), stalls: [Stall { town: :silkmere, slot: 0, till: 1 }] }
}

test "a customer pays the stall for goods" {
  var market = one_stall([0, 1, 0, 0, 0], [0, 0, 0, 0, 1])
  errand = Errand { customer: 2, home: :barleywick, stall: 0, price: 97 }
  payment = Payment { paid: [0, 0, 0, 0, 1], change: [0, 1, 0, 0, 0] }
  expect market.try_sale(errand, vec2(5, 6)) == :sold(payment)
  expect market.ledger.purses[1] == [0, 0, 0, 0, 1] and market.ledger.purses[2] == [0, 1, 0, 0, 0]
  expect market.news == [News.sold(Sale { town: :silkmere, errand, payment }, vec2(5, 6))]
}

test "a stall pays the whole price for produce" {
  var market = one_stall([0, 0, 0, 0, 2], [0, 0, 2, 2, 0])
  errand = Errand { customer: 2, home: :barleywick, stall: 0, price: 130, is_selling: true }
  expect market.try_sale(errand, vec2(5, 6))
    == :sold(Payment { paid: [0, 0, 0, 0, 2], change: [0, 0, 1, 2, 0] })
  expect market.ledger.purses[1] == [0, 0, 1, 2, 0] and market.ledger.purses[2] == [0, 0, 1, 0, 2]
}

const changer = Changer { purse: 2, load: [40, 20, 10, 5, 0], at: vec2(5, 6) }

test "a changer brings a till up to its float" {
  var market = one_stall([0, 0, 6, 3, 4], [60, 40, 30, 20, 0])
  market.change_money(changer, :silkmere)
  for coin, count in [12, 8, 6, 3] { expect market.ledger.purses[1][coin] >= count }
  expect market.ledger.value_of(1) == 550
}

test "a till that has just its float is left alone" {
  var market = one_stall([12, 8, 6, 3, 4], each([60, 40, 30, 20, 0], [0, 0, 0, 0, 9]))
  market.change_money(changer, :silkmere)
  expect market.ledger.purses[1] == [12, 8, 6, 3, 4] and market.news.is_empty()
}

test "a changer takes the pennies that a till has beyond its float" {
  var market = one_stall([32, 8, 6, 3, 0], [0, 20, 12, 5, 0])
  market.change_money(changer, :silkmere)
  expect market.ledger.purses[1] == [12, 8, 8, 3, 0]
    and market.ledger.purses[2] == [20, 20, 10, 5, 0]
  expect market.news
    == [News.swapped(changer.at, market.stalls[0].at(), [0, 0, 2, 0, 0], [20, 0, 0, 0, 0])]
}

test "a changer takes no more than its load" {
  var market = one_stall([99, 8, 6, 3, 0], [10, 20, 10, 6, 0])
  market.change_money(changer, :silkmere)
  expect market.ledger.purses[1] == [69, 8, 6, 4, 0] and market.ledger.purses[2] == changer.load
}

test "a changer fills up at the hoard, and leaves the towns alone" {
  var market = one_stall([0, 0, 0, 0, 4], [0, 0, 0, 0, 9])
  market.change_money(changer, :hoard)
  for coin in 0..coins.size_count { expect market.ledger.purses[2][coin] >= changer.load[coin] }
  expect market.ledger.purses[1] == [0, 0, 0, 0, 4]
}

test "someone's loose pennies go to a till, unless it's full" {
  (pennies, left) = each((12, 0), (140, 10), (150, 20))
  var market = one_stall([pennies, 0, 20, 8, 0], [20, 0, 0, 0, 0])
  market.tidy_purse(2, 0)
  expect market.ledger.purses[2] == [left, 0, (20 - left) / 10, 0, 0]
}

type Few = Int where 0 <= it <= 30

test "a changer never leaves a till with fewer pennies, short of its float" (
  a: [Few; 5],
  b: [Few; 5],
) {
  var market = one_stall(coins.purse_by(coin => a[coin]), coins.purse_by(coin => b[coin]))
  market.change_money(changer, :silkmere)
  expect market.ledger.purses[1][coins.penny] >= min(a[coins.penny], 12)
}

test "a delivery is reported with the coins that the till got, and those that it gave" {
  var market = one_stall([2, 8, 7, 3, 0], [50, 20, 9, 5, 0])
  market.change_money(changer, :silkmere)
  expect market.news
    == [News.swapped(changer.at, market.stalls[0].at(), [10, 0, 0, 0, 0], [0, 0, 1, 0, 0])]
}

test "the hoard gives a changer its last pennies" {
  var market = one_stall([ledger.minted[coins.penny] - 40, 0, 0, 0, 0], [0, 20, 14, 5, 0])
  market.change_money(changer, :hoard)
  expect market.ledger.purses[2] == changer.load and market.coins_in(:hoard)[coins.penny] == 0
}

test "a town is short of a coin below a quarter of its three floats" {
  expect one_stall([8, 6, 0, 0, 0], coins.empty).is_short_of(:silkmere, coins.penny)
  expect not one_stall([9, 0, 0, 0, 0], coins.empty).is_short_of(:silkmere, coins.penny)
}

// Silkmere, with a stall for each of these tills. The changer's purse comes after theirs.
fn town_with(tills: [Purse], carried: Purse) -> Market {
  Market {
    ledger: Ledger(tills + [carried]),
    stalls: List.filled_by(tills.size, slot => Stall { town: :silkmere, slot, till: slot + 1 }),
  }
}

test "pennies that a changer buys at one stall go to the next, if that has none" {
  var market = town_with([[0, 8, 6, 3, 4], [42, 8, 6, 3, 4]], [0, 20, 10, 5, 1])
  market.change_money(Changer { ..changer, purse: 3 }, :silkmere)
  expect market.ledger.purses[1][coins.penny] >= 12
}

test "a till with no bits gets ten for a mark, if it can't pay for just the eight that it wants" {
  var market = one_stall([0, 0, 6, 4, 4], [0, 34, 30, 10, 1])
  market.change_money(changer, :silkmere)
  expect market.ledger.purses[1] == [0, 10, 6, 3, 4]
}

// Purses that have none of a coin are the interesting ones, so half of the draws are none.
type Holding = nothing | coins(Few)

fn purse_of(holdings: [Holding; 5]) -> Purse {
  coins.purse_by(coin => if holdings[coin] is :coins(count) { count } else { 0 })
}

// Whether a till could buy any number of a coin, if each side put down up to four of each other
// size.
fn could_buy(coin: Coin, till: Purse, carried: Purse) -> Bool {
  larger = coins.purse_by(other => if other > coin { min(till[other], 4) } else { 0 })
  change = coins.purse_by(other => if other == coin { 0 } else { min(carried[other], 4) })
  for count in 1..=carried[coin] {
    if payment.work_out(larger, change, count * coins.worth(coin)) is not none { return true }
  }

  false
}

test "no till is left under half its float of a coin that the changer could have sold it" (
  tills: [[Holding; 5]; 3],
  carried: [Holding; 5],
) {
  var market = town_with(tills.map(purse_of), purse_of(carried))
  market.change_money(Changer { ..changer, purse: 4 }, :silkmere)
  for till in market.ledger.purses[1..4] {
    for coin, half in [6, 4, 3, 2] {
      expect till[coin] >= half or not could_buy(coin, till, market.ledger.purses[4])
    }
  }
}
