// The stalls of every town, and the sales that are made at them.
import shading { Vec2, vec2 }
import ../money/coins { Coin, Purse }
import ../money/exchange
import ../money/ledger { Ledger, Outcome, Parties }
import ../money/payment { Payment, pence, settles }
import ./fairs { Fair }
import ./places { Place }

pub const stalls_per_town = 3

// The small coins that a stall likes to have in its till.
pub const float: Purse = [12, 8, 6, 3, 0]

const opening_till: Purse = [12, 8, 6, 3, 4]

// A till takes no more of anyone's loose change once it has this much.
const full_till: Purse = [150, 60, 20, 8, 0]

// The hoard buys back every penny and bit that a changer can spare.
const hoard_wants: Purse = [ledger.minted[coins.penny], ledger.minted[coins.bit], 0, 0, 0]

// `till` is a purse's number in the ledger. So is each customer in `queue`, who is waiting for
// change.
pub data Stall { town: Place, slot: Int, till: Size, queue: List<Size> = [] }

// One thing that a customer has come to do. Most buy, and some bring produce for the stall to buy.
pub data Errand { customer: Size, home: Place, stall: Size, price: Int, is_selling: Bool = false }

pub data Sale { town: Place, errand: Errand, payment: Payment }

// Its coins exist, and the payment minus its change is the price.
pub fn Sale.is_sound(self) -> Bool {
  for coin, count in ledger.minted {
    if max(@payment.paid[coin], @payment.change[coin]) > count { return false }
  }

  coins.value(@payment.paid) - coins.value(@payment.change) == @errand.price
}

// Things that have just happened, for those who keep score or draw.
pub type News =
  | sold(sale: Sale, customer_at: Vec2)
  | gave_up(town: Place)
  | swapped(changer_at: Vec2, counter_at: Vec2, delivered: Purse, collected: Purse)
  | carted(from: Place, to: Place, load: Purse)

pub data Market { ledger: Ledger, stalls: List<Stall>, fair: Fair = Fair(), news: List<News> = [] }

// The news that the player is scored on: the sales that were made, and those that were given up.
pub spec fn trade_in(news: [News]) -> [News] {
  news.filter(item => item is :sold(_, _) | :gave_up(_))
}

// Coins may have been shuffled, but every purse is worth what it was, and there's no news of trade.
pub spec fn Market.has_not_traded(self, before: Market) -> Bool {
  @ledger.has_same_wealth(before.ledger) and identical(trade_in(@news), trade_in(before.news))
}

// No coin has moved, except in this purse, the tills and the hoard.
pub spec fn Market.spares_all_but(self, before: Market, own: Size) -> Bool {
  @ledger.purses.size == before.ledger.purses.size and every number, purse in before.ledger.purses {
    number == own
      or number == ledger.hoard
      or (any stall in before.stalls { stall.till == number })
      or @ledger.purses[number] == purse
  }
}

// Sets up every town's stalls, and adds their tills to the purses that the ledger will open with.
pub fn open_stalls(edit shares: List<Purse>) -> List<Stall> {
  var stalls = List<Stall>()
  for town in places.towns {
    for slot in 0..stalls_per_town {
      shares.push(opening_till)
      stalls.push(Stall { town, slot, till: shares.size })
    }
  }

  stalls
}

// The stalls stand in an arc along the north side of the square.
pub fn Stall.at(self) -> Vec2 {
  side = F32(@slot - 1)
  @town.at() + vec2(side * 6.6, side.abs() * 1.3 - 3.6)
}

// Where the customer at this position in the queue stands. A long queue bunches up.
pub fn Stall.queue_spot(self, position: Int) -> Vec2 {
  back = F32(position) * min(1.15, 7 / F32(max(@queue.size, 1)))
  @at() + vec2(F32(position % 2) * 1.2 - 0.6, 1.7 + back)
}

// The stalls of a town, as positions in `stalls`.
pub fn Market.stalls_in(self, town: Place) -> List<Size> {
  var found = List<Size>()
  for number, stall in @stalls {
    if stall.town == town { found.push(number) }
  }

  found
}

// All the coins in a town's tills, or in the hoard.
pub fn Market.coins_in(self, place: Place) -> Purse {
  if place == :hoard { return @ledger.purses[ledger.hoard] }
  tills = @stalls_in(place).map(number => @ledger.purses[@stalls[number].till])
  coins.purse_by(coin => tills.sum(till => till[coin]))
}

// Whether a place is down to a quarter of what a town's stalls like to have.
pub fn Market.is_short_of(self, place: Place, coin: Coin) -> Bool {
  @coins_in(place)[coin] * 4 < float[coin] * stalls_per_town
}

pub fn Market.queueing_in(self, town: Place) -> Int {
  @stalls_in(town).sum(number => @stalls[number].queue.size)
}

pub fn Market.try_sale(edit self, errand: Errand, customer_at: Vec2) -> Outcome {
  claim (result is :sold(_)) == (old self).can_settle(errand)
  claim (result is :no_change) == (old self).lacks_change_for(errand)
  claim if result is :sold(made) {
    @has_sold(old self, errand, made)
      and identical(
        @news,
        old @news + [
          News.sold(Sale { town: @stalls[errand.stall].town, errand, payment: made }, customer_at),
        ],
      )
  } else {
    identical(self, old self)
  }

  (till, town) = (@stalls[errand.stall].till, @stalls[errand.stall].town)
  (buyer, seller) = if errand.is_selling {
    (till, errand.customer)
  } else {
    (errand.customer, till)
  }

  outcome = @ledger.sell(Parties { buyer, seller }, errand.price)
  if outcome is :sold(payment) {
    @news.push(:sold(Sale { town, errand, payment }, customer_at))
  }

  outcome
}

// Who should pay whom. It's none if the errand doesn't name two purses of this market.
spec fn Market.parties_to(self, errand: Errand) -> Parties? {
  till = (try @stalls.get(errand.stall)).till
  if till == errand.customer or max(till, errand.customer) >= @ledger.purses.size { return none }
  if errand.is_selling {
    Parties { buyer: till, seller: errand.customer }
  } else {
    Parties { buyer: errand.customer, seller: till }
  }
}

// Some combination of the customer's purse and the stall's till makes the price.
pub spec fn Market.can_settle(self, errand: Errand) -> Bool {
  @parties_to(errand) is some(parties) and any way: Payment {
    settles(way, @ledger.purses[parties.buyer], @ledger.purses[parties.seller], errand.price)
  }
}

// The buyer has enough, and yet no combination works.
pub spec fn Market.lacks_change_for(self, errand: Errand) -> Bool {
  @parties_to(errand) is some(parties)
    and pence(@ledger.purses[parties.buyer]) >= errand.price
    and not @can_settle(errand)
}

// The errand's whole price has been paid, between its customer and its stall.
pub spec fn Market.has_sold(self, before: Market, errand: Errand, made: Payment) -> Bool {
  before.parties_to(errand) is some(parties)
    and @ledger.has_settled(before.ledger, parties, made, errand.price)
}

// An errand ends in its sale if any combination works. Otherwise no coin moves, and it only counts
// as giving up if change was what's lacking.
pub spec fn Market.has_concluded(self, before: Market, errand: Errand) -> Bool {
  if before.can_settle(errand) {
    @news.last() is some(:sold(sale, _))
      and identical(@news[..@news.size - 1], before.news)
      and sale.errand == errand
      and before.stalls.get(errand.stall)?.town == sale.town
      and @has_sold(before, errand, sale.payment)
  } else {
    town = before.stalls.get(errand.stall)?.town else return false
    identical(@ledger, before.ledger)
      and identical(
        @news,
        if before.lacks_change_for(errand) {
          before.news + [News.gave_up(town)]
        } else {
          before.news
        },
      )
  }
}

// Someone swaps their loose change for larger coins at a stall, which keeps their purse small.
pub fn Market.tidy_purse(edit self, purse: Size, stall: Size) {
  parties = Parties { buyer: @stalls[stall].till, seller: purse }
  _ = exchange.top_up(edit @ledger, parties, full_till, coins.empty)
}

// Someone who changes money, such as a cart, and the coins that they like to carry.
pub data Changer { purse: Size, load: Purse, at: Vec2 }

// A changer calls at a place. It gives each till the small coins that it lacks, and then takes any
// that a till can spare until it has its own load again. At the hoard, it hands in the pennies and
// bits that are beyond its load, and makes up the rest.
pub fn Market.change_money(edit self, changer: Changer, place: Place) {
  // However the coins are shuffled, every purse in the kingdom is worth what it was.
  claim @has_not_traded(old self)

  // Only the changer and that place's own purses take part.
  claim @has_only_dealt_at(old self, changer, place)

  if place == :hoard {
    @deliver(changer, ledger.hoard, hoard_wants, changer.load, place.at())
    @collect(changer, ledger.hoard, coins.empty, place.at())
  }

  stalls = @stalls.filter(stall => stall.town == place)
  @serve(changer, stalls)
  for stall in stalls {
    invariant @has_not_traded(old self) and @has_only_dealt_at(old self, changer, place)

    @collect(changer, stall.till, float, stall.at())
  }

  // What one till could spare may be just what another lacks.
  @serve(changer, stalls)
}

spec fn Market.has_only_dealt_at(self, before: Market, changer: Changer, place: Place) -> Bool {
  @ledger.purses.size == before.ledger.purses.size and every number, purse in before.ledger.purses {
    number == changer.purse or before.is_kept_at(place, number) or @ledger.purses[number] == purse
  }
}

spec fn Market.is_kept_at(self, place: Place, purse: Int) -> Bool {
  (place == :hoard and purse == ledger.hoard)
    or any stall in @stalls { stall.town == place and stall.till == purse }
}

// One swap can give the changer the coins for another, so it goes on until no more can be made.
// Each brings a till nearer its float in one coin, without costing it a smaller one that it needs.
fn Market.serve(edit self, changer: Changer, stalls: [Stall]) {
  claim @has_not_traded(old self)
  claim every number, purse in old @ledger.purses {
    number == changer.purse
      or (any stall in stalls { stall.till == number })
      or @ledger.purses[number] == purse
  }

  loop {
    reported = @news.size
    for stall in stalls {
      @deliver(changer, stall.till, float, coins.empty, stall.at())
    }

    if @news.size == reported { return }
  }
}

fn Market.deliver(edit self, changer: Changer, buyer: Size, wanted: Purse, kept: Purse, at: Vec2) {
  parties = Parties { buyer, seller: changer.purse }
  for deal in exchange.top_up(edit @ledger, parties, wanted, kept) {
    @news.push(:swapped(changer.at, at, deal.change, deal.paid))
  }
}

// A long roll may need more change than fits on the counter, so it's bought in parts.
fn Market.collect(edit self, changer: Changer, source: Size, kept: Purse, at: Vec2) {
  claim @has_not_traded(old self)
  claim every number, purse in old @ledger.purses {
    number == changer.purse or number == source or @ledger.purses[number] == purse
  }

  parties = Parties { buyer: changer.purse, seller: source }
  loop {
    deals = exchange.top_up(edit @ledger, parties, changer.load, kept)
    if deals.is_empty() { return }
    for deal in deals { @news.push(:swapped(changer.at, at, deal.paid, deal.change)) }
  }
}
