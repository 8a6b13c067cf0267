// The whole kingdom: its market, its roads, and everyone who travels them.
import json { Json }
import random { Rng }
import ../money/coins { Purse }
import ../money/ledger { Ledger }
import ../money/payment { pence }
import ./carts { Cart, Livery }
import ./chronicle { Chronicle }
import ./court { Court }
import ./dragon { Dragon }
import ./drift { Drift }
import ./fairs { Fair }
import ./folk { Person }
import ./market { Market, News, trade_in }
import ./places { Place }
import ./roads { Road, Roads }

// `carts_sent_to` is the host of the present fair, once the player has sent every cart there.
pub type Kingdom {
  pub readonly market: Market,
  pub readonly roads: Roads,
  pub readonly folk: List<Person>,
  pub readonly dragon: Dragon,
  pub readonly chronicle: Chronicle = Chronicle(),
  pub readonly court: Court = Court(),
  pub readonly drift: Drift = Drift(),
  pub readonly time: F64 = 0,
  pub readonly carts_sent_to: Place? = none,
  fleet: List<Cart>,
  rng: Rng,
}
  // The roads never take more paving than the player has earned.
  claim @roads.paved() <= @chronicle.rank().paving
  // Each purse has just one owner: the hoard, a stall, a person, a cart or the dragon, in that
  // order.
  claim every k, stall in @market.stalls { stall.till == 1 + k }
  claim every k, person in @folk { person.purse == 1 + @market.stalls.size + k }
  claim every k, cart in @fleet { cart.purse == 1 + @market.stalls.size + @folk.size + k }
  claim @dragon.purse == 1 + @market.stalls.size + @folk.size + @fleet.size
  claim @market.ledger.purses.size == @dragon.purse + 1
  // No news is left over, to be scored twice.
  claim @market.news.is_empty()
  // Coins and renown only change as time passes, and never by the player's order. No rank is ever
  // lost.
  claim every method except [step] { identical(@market.ledger, old @market.ledger) }
  claim every method except [step] { @chronicle.renown == old @chronicle.renown }
  claim every method { Int(@chronicle.rank()) >= Int((old @chronicle).rank()) }
  // Nor does an order give a verdict or change a count, and no verdict is ever taken back.
  claim every method except [step] {
    @court.verdicts == old @court.verdicts and @court.hearing == old @court.hearing
  }
  claim every method { @court.verdicts.keeps((old @court).verdicts) }
  // Carts are only sent to the present fair, so none is left on a fair's round once it has closed.
  claim @carts_sent_to is none or @carts_sent_to == @market.fair.host()
  claim @carts_sent_to is not none or every cart in @fleet { cart.usual_round is none }
  // Only the player's own change to a round outlasts a fair.
  claim every method except [toggle_stop, set_round] {
    @fleet.size == (old @fleet).size
      and every k, cart in @fleet { cart.lasting_round() == (old @fleet)[k].lasting_round() }
  }

pub Kingdom is Json { is_saved = true }

// A kingdom with no roads, in which every till has the coins that it likes.
pub fn Kingdom.new(seed: Int) -> Kingdom {
  var shares = List<Purse>(), fleet = List<Cart>()
  stalls = market.open_stalls(edit shares)
  people = folk.settle(edit shares)
  for livery in Livery.all {
    shares.push(carts.load)
    fleet.push(Cart(livery, shares.size))
  }

  shares.push(dragon.load)
  Kingdom {
    market: Market { ledger: Ledger(shares), stalls },
    roads: Roads(),
    folk: people,
    dragon: Dragon(shares.size),
    fleet,
    rng: random.new(seed),
  }
}

// Where a game begins. A few roads have been open for long enough to drain two great markets, and
// the first cart is just setting out for one of them.
pub fn Kingdom.opening(seed: Int) -> Kingdom {
  var kingdom = Kingdom(seed)
  for road in [
    Road(:hoard, :highcrown), Road(:highcrown, :applegarth), Road(:highcrown, :eelmarsh),
    Road(:silkmere, :barleywick),
  ] {
    kingdom.build_road(road) catch _ { panic("there's paving for the first roads") }
  }

  for _ in 0..700 { _ = kingdom.step(0.1) }
  (kingdom.chronicle, kingdom.court, kingdom.market.fair) = (Chronicle(), Court(), Fair())
  _ = kingdom.toggle_stop(:crimson, :highcrown)
  kingdom
}

// Whether it keeps the rules that no type's claim states. Play never breaks them, but a save might.
pub fn Kingdom.is_sound(self) -> Bool {
  founding = Kingdom(0)
  @has_the_members_of(founding)
    and @has_the_dragons_wealth_of(founding)
    and @roads.all.all(road => road.is_sound())
    and @folk.all(person => person.is_sound(@market))
    and @has_true_queues()
    and @fleet.all(cart => cart.is_sound(@carts_sent_to))
    and @dragon.is_sound()
    and @market.fair.is_sound()
    and @court.is_sound(@folk, @market)
    and 0 <= @time < @time + 0.1                            // The clock can still tick.
    and @chronicle.is_sound(F64(@folk.size) * (@time + 1))  // An errand takes over a second.
    and @fleet[@carts().size..] == founding.fleet[@carts().size..]
}

fn Kingdom.has_the_members_of(self, other: Kingdom) -> Bool {
  @market.stalls.map(stall => (stall.town, stall.slot))
      == other.market.stalls.map(stall => (stall.town, stall.slot))
    and @folk.map(person => person.home) == other.folk.map(person => person.home)
    and @fleet.map(cart => cart.livery) == other.fleet.map(cart => cart.livery)
}

fn Kingdom.has_the_dragons_wealth_of(self, other: Kingdom) -> Bool {
  (@fleet.map(cart => cart.purse) + [ledger.hoard, @dragon.purse]).all(
    purse => @market.ledger.value_of(purse) == other.market.ledger.value_of(purse)
  )
}

// Each queue has just those who are waiting there.
fn Kingdom.has_true_queues(self) -> Bool {
  for number, stall in @market.stalls {
    waiting = @folk.filter(person => person.doing is :queueing(errand) and errand.stall == number)
    if stall.queue.sorted() != waiting.map(person => person.purse) { return false }
  }

  true
}

// Moves everything on, and returns what happened.
pub fn Kingdom.step(edit self, seconds: F32) -> List<News> {
  claim identical(@roads, old @roads)

  // A purse's worth only changes by the prices of the sales that are reported.
  claim is_accounted_for(old @market.ledger, @market.ledger, result)

  // The dragon's own wealth never changes, whether it's in the hoard, on a cart or in the air.
  claim spares_the_dragon(old @market.ledger, @market.ledger, @market.stalls.size + @folk.size)

  // Renown is only lost when a customer gives up.
  claim @chronicle.renown >= old @chronicle.renown or result.any(news => news is :gave_up(_))

  // A fair goes on being judged until it has its one verdict, which is never before it closes.
  claim if @court.verdicts == old @court.verdicts {
    old @court.hearing is none or @court.hearing?.host == (old @court.hearing)?.host
  } else {
    @court.verdicts.all.size == old @court.verdicts.all.size + 1
      and @court.verdicts.all.last()?.town == (old @court.hearing)?.host
      and (@court.hearing is none
        or (old @market.fair.stage == :quiet and @market.fair.stage is :announced(_)))
      and (old @market.fair.stage == :quiet or @market.fair.stage == :quiet)
  }

  // Carts that were sent stay sent, with the same rounds, until the fair closes.
  claim @carts_sent_to == if @market.fair.stage == :quiet { none } else { old @carts_sent_to }
  claim @market.fair.stage == :quiet
    or every k, cart in @fleet { cart.round == (old @fleet)[k].round }

  @time += seconds
  @court.step(seconds, edit @market.fair, @roads, edit @rng)
  spec opened = @court
  for edit person in @folk {
    invariant @court.verdicts == opened.verdicts and @court.hearing?.host == opened.hearing?.host
    invariant is_accounted_for(old @market.ledger, @market.ledger, @market.news)
    invariant spares_the_dragon(
      old @market.ledger,
      @market.ledger,
      @market.stalls.size + @folk.size,
    )

    was = person.doing
    person.step(seconds, edit @market, @roads, edit @rng)
    @court.watch(was, person.doing, @market)
  }

  @court.conclude(@market.fair)

  if @market.fair.stage == :quiet { @carts_sent_to = none }
  spec traded = @market
  for edit cart in @fleet {
    invariant @market.has_not_traded(traded)

    if @carts_sent_to is none { cart.resume_usual_round() }
    cart.step(seconds, edit @market, @roads)
  }

  @dragon.step(seconds, edit @market)

  @drift.fade(seconds)
  for news in @market.news {
    @chronicle.note(news)
    @drift.note(news)
  }

  replace(edit @market.news, [])
}

spec fn is_accounted_for(before: Ledger, after: Ledger, news: [News]) -> Bool {
  after.purses.size == before.purses.size and every number in 0..before.purses.size {
    pence(after.purses[number]) - pence(before.purses[number])
      == trade_in(news).sum(item => income(number, item))
  }
}

// The stalls and the townsfolk have the purses from 1 to `last_trader`, and the rest are the
// dragon's.
spec fn spares_the_dragon(before: Ledger, after: Ledger, last_trader: Int) -> Bool {
  after.purses.size == before.purses.size and every number in 0..before.purses.size {
    1 <= number <= last_trader or pence(after.purses[number]) == pence(before.purses[number])
  }
}

// What a purse gains by this piece of news. It's negative for the one that pays.
spec fn income(purse: Int, news: News) -> Int {
  :sold(sale, _) = news else return 0
  to_till = if sale.errand.is_selling { -sale.errand.price } else { sale.errand.price }
  if purse == 1 + sale.errand.stall {
    to_till
  } else if purse == sale.errand.customer {
    -to_till
  } else {
    0
  }
}

// The carts that the player has earned so far.
pub fn Kingdom.carts(self) -> [Cart] { @fleet[..@chronicle.rank().carts] }

pub fn Kingdom.paving_left(self) -> Int {
  claim result >= 0 and result + @roads.paved() == @chronicle.rank().paving

  @chronicle.rank().paving - @roads.leagues()
}

pub fn Kingdom.build_road(edit self, road: Road) {
  claim succeeds == (old @roads).has_room_for(road, (old @chronicle).rank().paving)
  claim if fails {
    identical(self, old self)
  } else {
    identical(@roads.all, old @roads.all + [road])
  }

  @roads.build(road, @chronicle.rank().paving)
}

pub fn Kingdom.remove_road(edit self, a: Place, b: Place) { @roads.remove(a, b) }

pub fn Kingdom.toggle_stop(edit self, livery: Livery, town: Place) -> Bool {
  claim every k, cart in @fleet {
    if result and k == Int(livery) {
      cart.usual_round is none
    } else {
      identical(cart, (old @fleet)[k])
    }
  }

  Int(livery) < @carts().size and @fleet[Int(livery)].toggle_stop(town)
}

// Returns the towns that there's no room for.
pub fn Kingdom.set_round(edit self, livery: Livery, towns: [Place]) -> List<Place> {
  require Int(livery) < @carts().size
  claim @fleet.size == (old @fleet).size
  claim every k, cart in @fleet {
    before = (old @fleet)[k]
    if k == Int(livery) { cart.was_given(towns, before) } else { identical(cart, before) }
  }

  @fleet[Int(livery)].set_round(towns)
}

// It works once for each fair, from its announcement until it closes.
pub fn Kingdom.send_carts_to_fair(edit self) -> Bool {
  claim result == (@market.fair.stage != :quiet and old @carts_sent_to is none)
  claim if result { @carts_sent_to is not none } else { identical(self, old self) }
  claim identical(@roads, old @roads) and identical(@dragon, old @dragon)
  claim if result and @market.fair.stage is :announced(town) | :open(town) {
    every k, cart in @fleet {
      if k < @chronicle.rank().carts {
        cart.was_sent_to(town, (old @fleet)[k])
      } else {
        identical(cart, (old @fleet)[k])
      }
    }
  }

  host = @market.fair.host() else return false
  if @carts_sent_to is not none { return false }
  for k in 0..@carts().size { @fleet[k].send_to_fair(host) }
  @carts_sent_to = host
  true
}

pub fn Kingdom.send_dragon(edit self, town: Place) -> Bool { @dragon.send(town) }

pub fn Kingdom.play_on(edit self) { @court.play_on() }
