// Every purse in the kingdom. Other modules can read the purses, but can only move coins by the
// methods here, so these rules hold whatever the rest of the world does.
import json { Json }
import ./coins { Coin, Purse, size_count }
import ./payment { Payment, pence, settles, work_out }

// All the coins that there are.
pub const minted: Purse = [1000, 900, 660, 480, 400]

// The hoard's purse comes first.
pub const hoard = 0

pub type Ledger { pub readonly purses: List<Purse> }
  // The number of coins of each size never changes.
  claim every coin in 0..size_count { total(@purses, coin) == minted[coin] }

pub Ledger is Json

// Two purses that deal with each other, by their numbers in the ledger.
pub data Parties { buyer: Size, seller: Size } where buyer != seller

pub type Outcome = sold(Payment) | too_poor | no_change

spec fn total(purses: [Purse], coin: Coin) -> Int { purses.sum(purse => purse[coin]) }

// Hands out these purses, which are numbered from 1. The hoard keeps the rest of what was minted.
pub fn Ledger.new(shares: [Purse]) -> Ledger {
  require every coin in 0..size_count { shares.sum(purse => purse[coin]) <= minted[coin] }

  rest = coins.purse_by(coin => minted[coin] - shares.sum(purse => purse[coin]))
  var purses: List<Purse> = [rest]
  purses.extend(shares)
  Ledger { purses }
}

pub fn Ledger.value_of(self, purse: Size) -> Int { coins.value(@purses[purse]) }

pub fn Ledger.sell(edit self, parties: Parties, price: Int) -> Outcome {
  require parties.buyer < @purses.size and parties.seller < @purses.size
  spec buyer = old @purses[parties.buyer]
  spec seller = old @purses[parties.seller]

  claim if result is :sold(made) { @has_settled(old self, parties, made, price) }

  // A sale only fails if no combination of the two purses works, and then nobody loses a coin.
  claim if result is not :sold(_) {
    identical(self, old self) and every other: Payment { not settles(other, buyer, seller, price) }
  }

  claim (result is :too_poor) == (pence(buyer) < price)
  claim spares_bystanders(old @purses, @purses, parties)

  if @value_of(parties.buyer) < price { return :too_poor }
  found = work_out(@purses[parties.buyer], @purses[parties.seller], price) else return :no_change
  @hand_over(parties, found)
  :sold(found)
}

// Trades coins for others of equal value. Returns false if the deal isn't even, or isn't in hand.
pub fn Ledger.swap(edit self, parties: Parties, deal: Payment) -> Bool {
  require parties.buyer < @purses.size and parties.seller < @purses.size
  claim result == settles(deal, old @purses[parties.buyer], old @purses[parties.seller], 0)
  claim if result { @has_settled(old self, parties, deal, 0) } else { identical(self, old self) }
  claim @has_same_wealth(old self)
  claim spares_bystanders(old @purses, @purses, parties)

  if coins.value(deal.paid) != coins.value(deal.change) { return false }
  for coin in 0..size_count {
    if deal.paid[coin] > @purses[parties.buyer][coin] { return false }
    if -deal.net(coin) > @purses[parties.seller][coin] { return false }
  }

  @hand_over(parties, deal)
  true
}

// The payment minus its change is the price, and both purses have changed by exactly that. Its
// coins have crossed the counter, and no others have moved.
pub spec fn Ledger.has_settled(
  self,
  before: Ledger,
  parties: Parties,
  made: Payment,
  price: Int,
) -> Bool {
  if max(parties.buyer, parties.seller) >= before.purses.size { return false }
  (buyer, seller) = (before.purses[parties.buyer], before.purses[parties.seller])
  settles(made, buyer, seller, price)
    and spares_bystanders(before.purses, @purses, parties)
    and pence(@purses[parties.buyer]) == pence(buyer) - price
    and pence(@purses[parties.seller]) == pence(seller) + price
    and every coin in 0..size_count {
      @purses[parties.buyer][coin] == buyer[coin] - made.paid[coin] + made.change[coin]
        and @purses[parties.seller][coin] == seller[coin] + made.paid[coin] - made.change[coin]
    }
}

pub spec fn Ledger.has_same_wealth(self, before: Ledger) -> Bool {
  @purses.size == before.purses.size
    and every number in 0..@purses.size { pence(@purses[number]) == pence(before.purses[number]) }
}

pub spec fn spares_bystanders(before: [Purse], after: [Purse], parties: Parties) -> Bool {
  after.size == before.size and every other in 0..before.size {
    other == parties.buyer or other == parties.seller or after[other] == before[other]
  }
}

fn Ledger.hand_over(edit self, parties: Parties, deal: Payment) {
  @purses[parties.buyer] = traded(@purses[parties.buyer], deal.paid, deal.change)
  @purses[parties.seller] = traded(@purses[parties.seller], deal.change, deal.paid)
}

fn traded(purse: Purse, given: Purse, received: Purse) -> Purse {
  coins.purse_by(coin => purse[coin] + received[coin] - given[coin])
}
