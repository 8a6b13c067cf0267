// How a buyer and a seller work out a payment from the coins that they hold.
import ./coins { Coin, Purse, size_count, value, worth }

pub data Payment { paid: Purse, change: Purse }

// The claims count pence for themselves, so that a slip in coins.stet can't hide in both places.
pub spec fn pence(purse: Purse) -> Int {
  purse[0] + 3 * purse[1] + 10 * purse[2] + 30 * purse[3] + 100 * purse[4]
}

// The buyer holds what's paid, the seller then holds the change, and the difference is the price.
pub spec fn settles(payment: Payment, buyer: Purse, seller: Purse, price: Int) -> Bool {
  pence(payment.paid) - pence(payment.change) == price and every coin in 0..size_count {
    payment.paid[coin] <= buyer[coin] and payment.change[coin] <= seller[coin] + payment.paid[coin]
  }
}

// Finds the way to pay in which the fewest coins change hands, or none if there's no way at all.
pub fn work_out(buyer: Purse, seller: Purse, price: Int) -> Payment? {
  claim if result is some(payment) { settles(payment, buyer, seller, price) }
  claim if result is none {
    every other: Payment { not settles(other, buyer, seller, price) }
  }

  search(buyer, seller, price, coins.crown)
}

// Tries each number of `largest` that could cross the counter, and settles the rest in smaller
// coins. Neither purse has anything larger.
fn search(buyer: Purse, seller: Purse, price: Int, largest: Coin) -> Payment? {
  proved require every coin in largest + 1..size_count { buyer[coin] == 0 and seller[coin] == 0 }
  claim if result is some(payment) { settles(payment, buyer, seller, price) }
  claim if result is none {
    every other: Payment { not settles(other, buyer, seller, price) }
  }

  decreases largest

  if price > value(buyer) or -price > value(seller) { return none }
  if largest == coins.penny { return nothing.plus(largest, price) }

  (small_buyer, small_seller) = (without(buyer, largest), without(seller, largest))
  var best: Payment? = none
  for net in -seller[largest]..=buyer[largest] {
    // While nothing has been found, no payment exists with any number that has been tried.
    invariant best is not none or every other: Payment {
      if settles(other, buyer, seller, price) { other.net(largest) >= net }
    }

    due = price - net * worth(largest)
    prove every other: Payment {
      if settles(other, buyer, seller, price) and other.net(largest) == net {
        settles(other.without(largest), small_buyer, small_seller, due)
      }
    }

    rest = search(small_buyer, small_seller, due, largest - 1) else continue
    payment = rest.plus(largest, net)
    if best is some(rival) and rival.coin_count() <= payment.coin_count() { continue }
    best = payment
  }

  best
}

const nothing = Payment { paid: coins.empty, change: coins.empty }

// Adds coins to what's paid, or to the change if `net` is negative.
fn Payment.plus(take self, coin: Coin, net: Int) -> Payment {
  if net > 0 { @paid[coin] += net } else { @change[coin] -= net }
  self
}

fn Payment.coin_count(self) -> Int { @paid.sum() + @change.sum() }

// How many coins of this size the seller gains.
pub fn Payment.net(self, coin: Coin) -> Int { @paid[coin] - @change[coin] }

spec fn Payment.without(self, coin: Coin) -> Payment {
  Payment { paid: without(@paid, coin), change: without(@change, coin) }
}

fn without(take purse: Purse, coin: Coin) -> Purse {
  purse[coin] = 0
  purse
}
