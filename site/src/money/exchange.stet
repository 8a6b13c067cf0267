// Money changing. This only proposes swaps, and the ledger refuses any that isn't even.
import ./coins { Coin, Purse, purse_by, size_count, worth }
import ./ledger { Ledger, Parties }
import ./payment { Payment, work_out }

// Each side lays no more than this on the counter to pay for a roll of coins or to change it, which
// keeps the search short even at the hoard.
const handful: Purse = [9, 6, 5, 4, 4]

// The buyer buys rolls of the coins that it lacks, smallest first, until it has what's `wanted`.
// The seller won't go below what's `kept`. Returns the swaps that were made.
pub fn top_up(edit book: Ledger, parties: Parties, wanted: Purse, kept: Purse) -> List<Payment> {
  require parties.buyer < book.purses.size and parties.seller < book.purses.size

  // Nobody is a penny richer or poorer for it.
  claim book.has_same_wealth(old book)
  claim ledger.spares_bystanders(old book.purses, book.purses, parties)
  claim has_kept(old book.purses, book.purses, parties.seller, kept)

  var swaps = List<Payment>()
  for coin in 0..size_count {
    on_offer = beyond(book.purses[parties.seller], kept)
    deal = propose(coin, book.purses[parties.buyer], wanted, on_offer) else continue
    if book.swap(parties, deal) { swaps.push(deal) }
  }

  swaps
}

// This purse has given up no coin that it needed to make up `kept`.
spec fn has_kept(before: [Purse], after: [Purse], number: Size, kept: Purse) -> Bool {
  number < min(before.size, after.size)
    and every coin in 0..size_count { after[number][coin] >= min(before[number][coin], kept[coin]) }
}

// A deal for the longest roll of one coin that the buyer lacks and can pay for. If there's none, a
// buyer who has under half of what's wanted takes the shortest roll beyond that, such as ten bits
// for a mark.
fn propose(coin: Coin, buyer: Purse, wanted: Purse, on_offer: Purse) -> Payment? {
  claim if result is some(deal) {
    every other in 0..size_count { deal.change[other] - deal.paid[other] <= on_offer[other] }
  }

  // Small coins matter most, so any larger one may be spent on them.
  surplus = beyond(buyer, wanted)
  funds = counter(purse_by(other => if other > coin { buyer[other] } else { surplus[other] }), coin)
  lacking = wanted[coin] - buyer[coin]
  longest = min(on_offer[coin], coins.value(funds) / worth(coin))
  for length in reverse 1..=min(lacking, longest) {
    if roll(coin, length, funds, on_offer) is some(deal) { return deal }
  }

  if lacking <= buyer[coin] { return none }
  for length in lacking + 1..=longest {
    if roll(coin, length, funds, on_offer) is some(deal) { return deal }
  }

  none
}

// A deal for just this many of a coin.
fn roll(coin: Coin, length: Int, funds: Purse, on_offer: Purse) -> Payment? {
  var deal = try work_out(funds, counter(on_offer, coin), length * worth(coin))
  deal.change[coin] += length
  deal
}

fn beyond(purse: Purse, kept: Purse) -> Purse { purse_by(coin => max(purse[coin] - kept[coin], 0)) }

// What's laid on the counter beside a roll of the coin `sold`.
fn counter(purse: Purse, sold: Coin) -> Purse {
  purse_by(coin => if coin == sold { 0 } else { min(purse[coin], handful[coin]) })
}
