import json
import shading
import ../money/coins { crown, penny }
import ../money/payment
import ./save
import ./verdicts { Counts }

// Returns how many customers gave up.
fn Kingdom.run(edit self, seconds: Int) -> Int {
  var lost = 0
  for _ in 0..seconds * 10 { lost += @step(0.1).count(news => news is :gave_up(_)) }
  lost
}

// The hoard and two villages each have a road to Highcrown.
fn crossroads(seed: Int) -> Kingdom {
  var kingdom = Kingdom(seed)
  for place in [Place.hoard, Place.applegarth, Place.eelmarsh] {
    kingdom.build_road(Road(place, :highcrown))
  }

  kingdom
}

test "copper drifts to the villages, and gold to the great market" {
  var kingdom = crossroads(each(1..4))

  // Later on, Highcrown has no pennies left to lose, and a village's fair may turn the drift round.
  _ = kingdom.run(70)
  (city, village) = (kingdom.market.coins_in(:highcrown), kingdom.market.coins_in(:eelmarsh))
  expect village[penny] > 3 * city[penny] and city[crown] > village[crown]
  expect kingdom.drift.net(:highcrown, :eelmarsh, penny) > 0
}

test "a cart saves most of a great market's queue" {
  seed = each(1..4)
  var served = crossroads(seed), neglected = crossroads(seed), saved = 0, waiting = 0
  expect served.toggle_stop(:crimson, :highcrown)
  for _ in 0..30 {
    _ = served.run(5) + neglected.run(5)
    waiting += neglected.market.queueing_in(:highcrown)
    saved += neglected.market.queueing_in(:highcrown) - served.market.queueing_in(:highcrown)
  }

  expect waiting > 100 and saved * 2 > waiting
}

test "with everyone trading at once, no coin is lost and the dragon gains nothing" {
  var kingdom = crossroads(each(1..4))
  expect kingdom.toggle_stop(:crimson, :eelmarsh) and kingdom.toggle_stop(:crimson, :highcrown)
  opening = copy kingdom.market.ledger
  _ = kingdom.run(180)

  book = kingdom.market.ledger
  expect coins.purse_by(coin => book.purses.sum(purse => purse[coin])) == ledger.minted
  for purse in [ledger.hoard, kingdom.carts()[0].purse] {
    expect book.value_of(purse) == opening.value_of(purse)
  }

  expect book.purses[ledger.hoard] != opening.purses[ledger.hoard]

  queueing = kingdom.folk.count(person => person.doing is :queueing(_))
  expect queueing == kingdom.market.stalls.sum(stall => stall.queue.size)
}

test "trade earns more paving and a third cart" {
  var kingdom = Kingdom.opening(1)
  kingdom.build_road(Road(:hoard, :silkmere))
  expect kingdom.toggle_stop(:azure, :silkmere)
  expect kingdom.build_road(Road(:hoard, :ewesdale)) fails roads.Refusal.too_long(_)
  expect not kingdom.toggle_stop(:violet, :ewesdale)

  _ = kingdom.run(90)
  kingdom.build_road(Road(:hoard, :ewesdale))
  expect kingdom.toggle_stop(:violet, :ewesdale)
}

test "the dragon brings pennies to a town that has no road from the hoard, and then naps" {
  var kingdom = Kingdom.opening(1)
  expect kingdom.market.is_short_of(:silkmere, penny)
    or kingdom.market.is_short_of(:silkmere, coins.bit)
  expect not kingdom.send_dragon(:hoard)
  expect kingdom.send_dragon(:silkmere) and not kingdom.send_dragon(:highcrown)
  _ = kingdom.run(5)
  expect not kingdom.market.is_short_of(:silkmere, penny)
    and kingdom.market.queueing_in(:silkmere) == 0

  _ = kingdom.run(60)
  expect not kingdom.send_dragon(:highcrown)
  _ = kingdom.run(10)
  expect kingdom.market.ledger.purses[kingdom.dragon.purse][penny] >= 50  // It has filled up again.
  expect kingdom.send_dragon(:highcrown)
}

test "in a long game, nobody leaves a queue unserved while the two purses could settle" {
  set_time_limit(3m)
  var kingdom = Kingdom.opening(each(1..=4)), unserved = 0
  kingdom.build_road(Road(:hoard, :silkmere))
  expect kingdom.toggle_stop(:azure, :silkmere)
  for _ in 0..20 * 60 * 10 {
    (doings, purses) = (kingdom.folk.map(person => person.doing), copy kingdom.market.ledger.purses)
    _ = kingdom.step(0.1)
    for number, person in kingdom.folk {
      :queueing(errand) = doings[number] else continue
      till = kingdom.market.stalls[errand.stall].till
      is_untouched = [till, person.purse].all(k => kingdom.market.ledger.purses[k] == purses[k])
      if person.doing is :queueing(_) or not is_untouched { continue }

      (buyer, seller) = if errand.is_selling { (till, person.purse) } else { (person.purse, till) }
      expect payment.work_out(purses[buyer], purses[seller], errand.price) is none
      unserved += 1
    }
  }

  expect unserved > 100
}

test "each piece of news is counted once, in the chronicle and in the drift" {
  var kingdom = crossroads(1), chronicle = Chronicle(), drift = Drift()
  for _ in 0..900 {
    drift.fade(0.1)
    for news in kingdom.step(0.1) {
      chronicle.note(news)
      drift.note(news)
    }
  }

  expect chronicle.renown > 0 and chronicle.tally(:highcrown).lost > 0
  expect kingdom.chronicle == chronicle and kingdom.drift == drift
}

type Order =
  | build(Place, Place)
  | take_up(u8)
  | stop(Livery, Place)
  | wake(Place)
  | send_carts
  | wait(u8)

type Orders = List<Order> where it.size <= 30

fn Kingdom.obey(edit self, order: Order) {
  match order {
    :build(from, to) => @build_road(Road(from, to)) catch _ { return }
    :take_up(number) => if not @roads.all.is_empty() {
      road = copy @roads.all[Int(number) % @roads.all.size]
      @remove_road(road.to, road.from)
    }
    :stop(livery, town) => _ = @toggle_stop(livery, town)
    :wake(town) => _ = @send_dragon(town)
    :send_carts => _ = @send_carts_to_fair()
    :wait(tenths) => for _ in 0..tenths { _ = @step(0.1) }
  }
}

test "whatever the player does, each queue has just those who are waiting there" (
  seed: u8,
  orders: Orders,
) {
  var kingdom = Kingdom.opening(seed)
  for order in orders {
    kingdom.obey(order)
    _ = kingdom.run(1)
    expect kingdom.is_sound()
    for number, stall in kingdom.market.stalls {
      waiting =
        kingdom.folk.filter(person => person.doing is :queueing(errand) and errand.stall == number)
      expect stall.queue.sorted() == waiting.map(person => person.purse)
      expect waiting.all(person => person.is_glum)
    }
  }
}

type Leftover = Int where 0 <= it <= 60

test "whatever is left in their purses, a cart and the dragon leave a full hoard with their loads" (
  left: [Leftover; 4],
) {
  purse: Purse = [left[0], left[1], left[2], left[3], 9]
  var towns = Market { ledger: Ledger([purse, purse]), stalls: [] }, network = Roads()
  var cart = Cart(:crimson, 1), beast = Dragon(2)
  network.build(Road(:hoard, :highcrown), 999)
  expect cart.toggle_stop(:highcrown) and beast.send(:highcrown)
  cart.step(0.1, edit towns, network)
  beast.step(0.1, edit towns)
  for coin in 0..crown {
    expect towns.ledger.purses[1][coin] >= carts.load[coin]
    expect towns.ledger.purses[2][coin] >= dragon.load[coin]
  }
}

// It names each part, since a generator has no `==`.
fn Kingdom.is_same_as(self, other: Kingdom) -> Bool {
  (@market, @roads, @folk, @fleet) == (other.market, other.roads, other.folk, other.fleet)
    and (@dragon, @chronicle, @drift) == (other.dragon, other.chronicle, other.drift)
    and @carts_sent_to == other.carts_sent_to
    and (@court, @time, @rng.stand_in()) == (other.court, other.time, other.rng.stand_in())
}

test "whatever the player has done, a saved game comes back the same, and plays on the same" (
  seed: u8,
  before: Orders,
  after: Orders,
) {
  var kingdom = Kingdom.opening(seed)
  for order in before { kingdom.obey(order) }
  var loaded = save.read(save.write(kingdom)) else panic("a true save was refused")
  expect loaded.is_same_as(kingdom)

  for order in after + [Order.wait(100)] {
    kingdom.obey(order)
    loaded.obey(order)
  }

  expect loaded.is_same_as(kingdom)
}

test "at no moment of a long game would its save be refused" {
  set_time_limit(3m)
  var kingdom = Kingdom.opening(1), rng = random.new(each(1..=2))
  kingdom.build_road(Road(:hoard, :silkmere))
  for tick in 0..20 * 60 * 10 {
    (from, to) = (Place.all[rng.below(8)], Place.all[rng.below(8)])
    match tick % 100 {
      0 => kingdom.obey(:stop(Livery.all[rng.below(5)], to))
      10 => if from == to { kingdom.obey(:send_carts) }
      25 => kingdom.obey(:wake(to))
      50 => kingdom.remove_road(from, to)
      75 => {
        // This may be far out to sea.
        bend = shading.vec2(F32(rng.between(-50, 250)), F32(rng.between(-50, 170)))
        kingdom.build_road(Road(from, to, [bend])) catch _ {}
      }
      else => {}
    }

    _ = kingdom.step(0.1)
    expect kingdom.is_sound()
  }

  expect kingdom.carts().size >= 4  // It has been through most of the ranks.
}

// The rounds, by the ticket's words. `before` has those that will go back when the fair closes.
type PlainRounds {
  rounds: List<List<Place>> = [[:highcrown], [], [], [], []],
  before: Map<Int, List<Place>> = Map(),
  is_pressed: Bool = false,
}

fn PlainRounds.tap(edit self, cart: Int, town: Place) {
  was = copy @rounds[cart]
  if was.has(town) {
    @rounds[cart] = was.filter(stop => stop != town)
  } else if town != :hoard and was.size < 4 {
    @rounds[cart].push(town)
  }

  if @rounds[cart] != was { _ = @before.swap_remove(cart) }
}

fn PlainRounds.drag(edit self, cart: Int, towns: [Place]) {
  was = replace(edit @rounds[cart], [])
  for town in towns {
    if @rounds[cart].size < 4 { @rounds[cart].push(town) }
  }

  if @rounds[cart] != was { _ = @before.swap_remove(cart) }
}

fn PlainRounds.press(edit self, host: Place, earned: Int) {
  if replace(edit @is_pressed, true) { return }
  for cart in 0..earned {
    @before[cart] = @rounds[cart]
    @rounds[cart] = [host]
    for town in @before.get(cart) else [] {
      if town != host and @rounds[cart].size < 4 { @rounds[cart].push(town) }
    }
  }
}

fn PlainRounds.close(edit self) {
  for cart, round in replace(edit @before, Map()) { @rounds[cart] = round }
  @is_pressed = false
}

test "through ten fairs of taps, drags and presses, the rounds are those of a plain model" {
  set_time_limit(3m)
  seed = each(1..=3)
  var kingdom = Kingdom.opening(seed), rng = random.new(seed), plain = PlainRounds {}, presses = 0
  for _ in 0..20 * 60 * 10 {
    (cart, town) = (rng.below(kingdom.carts().size), Place.all[rng.below(8)])
    if rng.below(100) == 0 {
      kingdom.obey(:stop(Livery.all[cart], town))
      plain.tap(cart, town)
    }

    // Half of the drags begin by going over the round that's there.
    if rng.below(300) == 0 {
      var others = copy places.towns
      rng.shuffle(edit others)
      traced = if rng.below(2) == 0 { copy plain.rounds[cart] } else { [] }
      towns = traced + others[..rng.below(6)].filter(other => not traced.has(other))
      left_out = kingdom.set_round(Livery.all[cart], towns)
      plain.drag(cart, towns)
      expect plain.rounds[cart] + left_out == towns
    }

    if rng.below(250) == 0 {
      if kingdom.send_carts_to_fair() { presses += 1 }
      if kingdom.market.fair.stage is :announced(host) | :open(host) {
        plain.press(host, kingdom.carts().size)
      }
    }

    was_open = kingdom.market.fair.stage is :open(_)
    _ = kingdom.step(0.1)
    if was_open and kingdom.market.fair.stage is not :open(_) { plain.close() }
    expect kingdom.fleet.map(driven => driven.round) == plain.rounds
  }

  expect presses >= 7
}

// The answers were recorded from the game as it was before it had saves.
test "ten minutes of assorted orders give the trade that they always have" {
  var kingdom = Kingdom.opening(1), rng = random.new(7), fingerprint = 0
  for _ in 0..10 * 60 / 3 {
    (from, to) = (Place.all[rng.below(8)], Place.all[rng.below(8)])
    kingdom.obey(match rng.below(8) {
      0 => :take_up(u8(rng.below(256)))
      1 => :wake(to)
      2..=4 => :build(from, to)
      else => :stop(Livery.all[rng.below(5)], to)
    })

    kingdom.obey(:wait(30))
  }

  for purse in kingdom.market.ledger.purses {
    for count in purse { fingerprint = (fingerprint * 31 + count) % 1_000_000_007 }
  }

  expect (kingdom.chronicle.renown, fingerprint) == (1200, 798876781)
}

fn rest(edit person: Person, seconds: Int) {
  var fields = json.Tree.read_json(json.encode(person)) else panic("that isn't JSON")
  expect fields.put("seconds", json.Tree.read_json("{seconds}") else panic("that isn't a number"))
  person = json.decode<Person>(fields.json())
}

// Nobody here sets out unbidden, so long as time passes by `tick`.
fn stilled(take kingdom: Kingdom) -> Kingdom {
  for edit person in kingdom.folk { rest(edit person, 999) }
  kingdom
}

fn Kingdom.tick(edit self) -> List<News> {
  were_out = @folk.map(person => person.doing != :resting)
  news = @step(0.1)
  for k, edit person in @folk {
    if were_out[k] and person.doing == :resting { rest(edit person, 999) }
  }

  news
}

fn Kingdom.tick_until(edit self, is_done: fn(Kingdom) -> Bool) {
  for _ in 0..2000 {
    if is_done(self) { return }
    _ = @tick()
  }

  panic("that never happened")
}

// Takes one step, with whatever luck makes it come out as wanted.
fn Kingdom.tick_so_that(edit self, is_wanted: fn(Kingdom) -> Bool) {
  for seed in 0..2000 {
    var tried = Kingdom { ..self, rng: random.new(seed) }
    _ = tried.tick()
    if is_wanted(tried) {
      self = tried
      return
    }
  }

  panic("no luck would do")
}

// The hoard makes up the difference.
fn Kingdom.set_purse(edit self, number: Size, purse: Purse) {
  var purses = copy @market.ledger.purses
  purses[number] = purse
  @market.ledger = Ledger(purses[1..])
}

// A shopper has just a crown, and a seller has nothing, so each needs change from the stall.
fn Kingdom.send(edit self, goer: Size, stall: Size, is_selling: Bool = false) {
  @set_purse(@folk[goer].purse, [0, 0, 0, 0, if is_selling { 0 } else { 1 }])
  rest(edit @folk[goer], 0)
  @tick_so_that(
    tried => tried.folk[goer].doing is :going(errand)
      and errand.stall == stall
      and errand.price % 100 != 0
  )
}

// Goes on until Highcrown's next fair is a second from opening.
fn Kingdom.await_highcrowns_fair(edit self) {
  @tick_until(now => now.market.fair.stage == :quiet and now.market.fair.seconds <= 0.1)
  @tick_so_that(tried => tried.market.fair.stage == :announced(:highcrown))
  @tick_until(now => now.market.fair.seconds <= 1)
}

fn Kingdom.await_the_fairs_last_second(edit self) {
  @tick_until(now => now.market.fair.stage is :open(_) and now.market.fair.seconds <= 1)
}

fn Kingdom.judged(self) -> List<(Place, Size, Size)> {
  @court.verdicts.all.map(given => (given.town, given.counts.served, given.counts.kept_waiting))
}

// Positions in `folk`, each of which is the first of its town.
const of_highcrown = 0
const of_applegarth = 96
const of_eelmarsh = 120

test "only a fair's own fairgoers count, each trip once, and the verdict comes with the last sale" {
  // Highcrown's first stall has change, its second gets some later, and its third never does.
  (ready, late, dry, in_applegarth) = (0, 1, 2, 12)
  var kingdom = stilled(crossroads(1))
  for stall in [late, dry, in_applegarth] { kingdom.set_purse(1 + stall, [0, 0, 0, 0, 3]) }
  kingdom.set_purse(1 + ready, [30, 20, 20, 10, 0])
  kingdom.await_highcrowns_fair()
  kingdom.send(of_applegarth + 1, late)
  kingdom.tick_until(now => now.market.fair.stage is :open(_))

  kingdom.send(of_applegarth, ready)
  kingdom.send(of_eelmarsh, late)
  kingdom.send(of_highcrown, dry)
  kingdom.send(of_highcrown + 1, ready)
  kingdom.send(of_highcrown + 2, in_applegarth)
  kingdom.send(of_eelmarsh + 1, late, is_selling: true)
  kingdom.tick_until(now => now.market.stalls[late].queue.size == 3)
  for _ in 0..42 { _ = kingdom.tick() }  // Each of them asks five more times.
  expect kingdom.market.queueing_in(:applegarth) == 1
  kingdom.set_purse(1 + late, [30, 20, 20, 10, 3])

  kingdom.await_the_fairs_last_second()
  tally = kingdom.chronicle.tally(:highcrown)
  expect (tally.sold, tally.lost) == (5, 1)
  expect kingdom.court.hearing?.counts() == Counts { served: 2, kept_waiting: 2 }

  kingdom.send(of_applegarth, ready)
  kingdom.remove_road(:applegarth, :highcrown)
  while not kingdom.tick().any(news => news is :sold(_, _)) { expect kingdom.judged().is_empty() }

  expect kingdom.judged() == [(Place.highcrown, 3, 2)] and kingdom.court.hearing is none
}

// A second before Highcrown's fair closes, someone sets out for it by a road that goes this far
// west. This returns 30 seconds after the closing, just before the verdict.
fn with_a_straggler(west: F32, leagues: Int) -> Kingdom {
  var kingdom = stilled(Kingdom(1))
  kingdom.chronicle =
    json.decode<Chronicle>(json.encode(Chronicle()).replace(`"renown":0`, `"renown":4000`))
  kingdom.build_road(Road(:applegarth, :highcrown, [shading.vec2(west, 60)]))
  expect kingdom.roads.leagues() == leagues
  kingdom.await_highcrowns_fair()
  kingdom.await_the_fairs_last_second()
  kingdom.send(of_applegarth, 0)
  kingdom.tick_until(now => now.market.fair.stage == :quiet)
  for _ in 0..299 { _ = kingdom.tick() }
  expect kingdom.judged().is_empty()
  for _ in 0..2 { _ = kingdom.tick() }
  kingdom
}

test "the verdict waits 30 seconds for a fairgoer, whose later sale only earns its renown" {
  var kingdom = with_a_straggler(-38, 240)
  expect kingdom.judged() == [(Place.highcrown, 0, 0)]
  :going(errand) = kingdom.folk[of_applegarth].doing else panic("they have arrived")
  kingdom.tick_until(now => now.chronicle.renown == 4001)
  expect kingdom.chronicle.tally(:highcrown).latest[0].errand == errand
  expect [9, 27, 29, 96].has(errand.price)
  expect kingdom.judged() == [(Place.highcrown, 0, 0)] and kingdom.court.hearing is none
}

test "nor does a fairgoer count at the same town's next fair, even by queueing there" {
  var kingdom = with_a_straggler(-200, 560)
  kingdom.set_purse(1, [0, 0, 0, 0, 3])
  kingdom.await_highcrowns_fair()
  kingdom.tick_until(now => now.market.queueing_in(:highcrown) == 1)
  kingdom.set_purse(1, [30, 20, 20, 10, 3])
  kingdom.tick_until(now => now.chronicle.renown == 4001)
  expect kingdom.market.fair.stage == :open(:highcrown)
  kingdom.tick_until(now => now.market.fair.stage == :quiet)
  expect kingdom.judged() == [(Place.highcrown, 0, 0), (Place.highcrown, 0, 0)]
}

test "a judged fair has the same coins, sales and renown as one that isn't" {
  var judged = Kingdom.opening(each(1..=3))
  _ = judged.run(60)
  var unjudged = Kingdom { ..judged, court: Court() }
  for _ in 0..100 * 10 { expect judged.step(0.1) == unjudged.step(0.1) }
  expect judged.judged().size == 1 and unjudged.judged().is_empty()
  expect judged.is_same_as(Kingdom { ..unjudged, court: judged.court })
}
