import ../money/ledger { Ledger }
import ./kingdom { Kingdom }
import ./market { News, Stall }
import ./roads { Road }
import ./save
import ./setups { loaded_from }

// A cart on its own, with no townsfolk.
pub data Rig { cart: Cart, network: Roads, towns: Market }

// Each of these places has a road to Highcrown. A test is quicker without stalls.
pub fn Rig.new(joined: [Place], has_stalls: Bool = true) -> Rig {
  var shares: List<Purse> = [load], network = Roads()
  stalls = if has_stalls { market.open_stalls(edit shares) } else { [] }
  for place in joined {
    if place != :highcrown { network.build(Road(place, :highcrown), 9999) }
  }

  Rig { cart: Cart(:crimson, 1), network, towns: Market { ledger: Ledger(shares), stalls } }
}

pub fn Rig.step(edit self, seconds: F32, times: Int = 1) {
  for _ in 0..times { @cart.step(seconds, edit @towns, @network) }
}

fn Rig.status(self) -> Status { @cart.status(@network) }

// What can befall a cart. A road is taken up by its position, and a wait is in seconds.
pub type Upset = build(Place, Place) | take_up(u8) | stop(Place) | send(Place) | resume | wait(u8)

pub fn Rig.undergo(edit self, upset: Upset) {
  match upset {
    :build(from, to) => @network.build(Road(from, to), 9999) catch _ {}
    :take_up(number) => if not @network.all.is_empty() {
      road = copy @network.all[Int(number) % @network.all.size]
      @network.remove(road.from, road.to)
    }
    :stop(town) => _ = @cart.toggle_stop(town)
    :send(host) => if host != :hoard { @cart.send_to_fair(host) }
    :resume => @cart.resume_usual_round()
    :wait(seconds) => @step(1, times: seconds)
  }
}

// Where a cart began to change coins in its last step, if it did.
fn new_call(cart: Cart, network: Roads) -> Place? {
  if cart.pause != trading_seconds { return none }
  expect cart.status(network) == :trading(cart.place)
  expect places.place_at(cart.walker.at) == cart.place
  cart.place
}

// Plays until Crimson has begun this many more calls, or has gone a minute without one.
pub fn next_calls(edit realm: Kingdom, count: Int) -> List<Place> {
  var calls = List<Place>(), since = realm.time
  while calls.size < count and realm.time - since < 60 {
    _ = realm.step(0.1)
    calls.push(new_call(realm.carts()[0], realm.roads) else continue)
    since = realm.time
  }

  calls
}

// A new game in which Crimson has been given this round.
fn with_round(round: [Place]) -> Kingdom {
  var realm = Kingdom.opening(1)
  expect realm.set_round(:crimson, round).is_empty()
  realm
}

// The same, but it had set out for Highcrown, and the Hoard's road has been taken up behind it.
fn cut_off_with(round: [Place]) -> Kingdom {
  var realm = Kingdom.opening(1)
  _ = realm.step(0.1)
  expect realm.set_round(:crimson, round).is_empty()
  realm.remove_road(:hoard, :highcrown)
  realm
}

test "a cart calls at its stops in order, passes through other towns, and goes round again" {
  var realm = with_round([:eelmarsh, :highcrown])
  expect next_calls(edit realm, 4) == [Place.eelmarsh, :highcrown, :hoard, :eelmarsh]
  expect realm.time - Kingdom.opening(1).time < 120
}

test "a stop that no road leads to is skipped" {
  var partly = with_round([:silkmere, :highcrown]), wholly = with_round([:silkmere])
  expect next_calls(edit partly, 3) == [Place.highcrown, :hoard, :highcrown]
  expect partly.time - wholly.time < 120
  for _ in 0..2 { expect next_calls(edit wholly, 1).is_empty() }
}

test "a round has up to four towns, and choosing one again takes it off" {
  var cart = Cart(:crimson, 1)
  expect not cart.toggle_stop(:hoard)
  for town in places.towns[..4] { expect cart.toggle_stop(town) }
  expect not cart.toggle_stop(:ewesdale)
  expect cart.toggle_stop(:silkmere)
  expect cart.round == [Place.highcrown, :saltmarket, :barleywick]
}

test "a cart that's cut off from the hoard goes round the towns that it can reach" {
  var rig = Rig([:hoard, :eelmarsh])
  expect rig.status() == :idle
  expect rig.cart.toggle_stop(:highcrown) and rig.cart.toggle_stop(:eelmarsh)
  rig.step(0.1)
  expect rig.towns.news == [News.carted(:hoard, :highcrown, load)]

  rig.network.remove(:hoard, :highcrown)
  rig.step(0.1, times: 300)
  expect rig.towns.news[1..4].map(news => news is :carted(_, :eelmarsh, _)) == [true, false, true]

  rig.network.remove(:highcrown, :eelmarsh)
  rig.step(0.1, times: 200)
  expect rig.status() == :waiting
}

type Heap = Int where 0 <= it <= 200

test "a cart brings home the pennies and bits that a town has heaped up" (
  pennies: [Heap; 3],
  bits: [Heap; 3],
) {
  town = each(places.towns)
  var shares: List<Purse> = [load], stalls = List<Stall>()
  for slot in 0..3 {
    shares.push([12 + pennies[slot], 8 + bits[slot], 6, 3, 1])
    stalls.push(Stall { town, slot, till: shares.size })
  }

  var rig = Rig { ..Rig([]), towns: Market { ledger: Ledger(shares), stalls } }
  before = rig.towns.coins_in(:hoard)
  rig.network.build(Road(:hoard, town), 999)
  expect rig.cart.toggle_stop(town)
  rig.step(1, times: 60 * 60)
  expect rig.cart.toggle_stop(town)
  rig.step(1, times: 60)

  // Each till and the cart may keep up to nine, since it can take ten to make an even swap.
  expect rig.towns.coins_in(:hoard)[coins.penny] - before[coins.penny] >= pennies.sum() - 4 * 9
  expect rig.towns.coins_in(:hoard)[coins.bit] - before[coins.bit] >= bits.sum() - 4 * 9
}

test "a cart that's cut off on its way home goes back to its only stop" {
  var rig = Rig([:hoard, :eelmarsh])
  expect rig.cart.toggle_stop(:eelmarsh)
  while rig.status() != :bound_for(:hoard) { rig.step(0.1) }

  rig.network.remove(:hoard, :highcrown)
  rig.step(0.1, times: 300)
  expect places.place_at(rig.cart.walker.at) == :eelmarsh
}

test "whenever a road is taken up, a cart goes on calling at the stops that it can reach" (
  tapped: List<Place>,
  seconds: u8,
) {
  var rig = Rig(Place.all)
  for town in tapped { _ = rig.cart.toggle_stop(town) }
  rig.step(1, times: seconds)
  rig.network.remove(each(Place.all), :highcrown)
  rig.step(1, times: 150)

  var visited = Set<Place>()
  for _ in 0..150 {
    rig.step(1)
    if rig.cart.walker.has_arrived() { visited.add(rig.cart.place) }
  }

  expect rig.cart.round.all(
    stop => visited.has(stop) or not rig.network.connects(rig.cart.place, stop)
  )
}

fn cart_with(round: [Place]) -> Cart {
  var cart = Cart(:crimson, 1)
  expect cart.set_round(round).is_empty()
  cart
}

test "a fair's host leads a round, which still has up to four towns, and which comes back whole" {
  full: List<Place> = [:highcrown, :eelmarsh, :silkmere, :ewesdale]
  cases: List<(List<Place>, Place, List<Place>)> = [
    ([], :applegarth, [:applegarth]),
    ([:applegarth], :applegarth, [:applegarth]),
    (full[..3].list(), :applegarth, [:applegarth, :highcrown, :eelmarsh, :silkmere]),
    (full, :applegarth, [:applegarth, :highcrown, :eelmarsh, :silkmere]),
    (full, :highcrown, full),
    (full, :silkmere, [:silkmere, :highcrown, :eelmarsh, :ewesdale]),
    (full, :ewesdale, [:ewesdale, :highcrown, :eelmarsh, :silkmere]),
  ]

  for (usual, host, sent) in cases {
    var cart = cart_with(usual)
    cart.send_to_fair(host)
    expect cart.round == sent
    cart.resume_usual_round()
    expect cart == cart_with(usual)
  }
}

test "a tap that's refused doesn't change a sent round, but a tap and its undoing do" {
  usual: List<Place> = [:highcrown, :eelmarsh, :silkmere, :ewesdale]
  var refused = cart_with(usual)
  refused.send_to_fair(:applegarth)
  var undone = copy refused
  expect not refused.toggle_stop(:hoard) and not refused.toggle_stop(:ewesdale)
  expect undone.toggle_stop(:silkmere) and undone.toggle_stop(:silkmere)
  refused.resume_usual_round()
  undone.resume_usual_round()
  expect refused.round == usual
  expect undone.round == [Place.applegarth, :highcrown, :eelmarsh, :silkmere]
}

test "wherever a cart is on its lap, the next town where it changes coins is the fair's host" (
  tapped: List<Place>,
  seconds: u8,
) {
  var rig = Rig(Place.all)
  for town in tapped { _ = rig.cart.toggle_stop(town) }
  rig.step(1, times: seconds)
  if each(false, true) and rig.cart.place != :hoard { rig.network.remove(:hoard, :highcrown) }

  host = each(places.towns)
  rig.cart.send_to_fair(host)
  for _ in 0..60 {
    rig.step(1)
    if new_call(rig.cart, rig.network) is not none { break }
  }

  expect new_call(rig.cart, rig.network) == host
}

test "a cut-off cart calls at three stops in order, lap after lap, and then finishes one for home" {
  lap: List<Place> = [:highcrown, :applegarth, :eelmarsh]
  round = if each(false, true) { lap } else { [Place.highcrown, :silkmere] + lap[1..] }
  var realm = cut_off_with(round)
  expect realm.carts()[0].stops_out_of_reach(realm.roads) == round.filter(stop => stop == :silkmere)
  expect next_calls(edit realm, 4) == lap + [Place.highcrown]

  var rejoined = copy realm
  expect next_calls(edit realm, 11) == List.filled_by(11, k => lap[(k + 1) % 3])

  rejoined.build_road(Road(:hoard, :highcrown))
  expect next_calls(edit rejoined, 4) == [Place.applegarth, :eelmarsh, :hoard, :highcrown]
}

test "on a ring of four, a cut-off cart is at each town every 33 seconds, even across a reload" {
  ring: List<Place> = [:highcrown, :silkmere, :barleywick, :applegarth]
  var realm = cut_off_with(ring), times = List<F64>()
  realm.build_road(Road(:highcrown, :silkmere))
  realm.build_road(Road(:barleywick, :applegarth))
  for k in 0..5 * 4 {
    if k == 10 { realm = loaded_from(save.write(realm)) }
    expect next_calls(edit realm, 1) == [ring[k % 4]]
    times.push(realm.time)
    if k >= 4 { expect 32 < times[k] - times[k - 4] < 34 }
  }
}

test "a cart that's cut off as it passes its first stop on the way home starts its next lap there" {
  lap: List<Place> = [:highcrown, :applegarth, :eelmarsh]
  var realm = cut_off_with(lap)
  realm.build_road(Road(:hoard, :highcrown))
  expect next_calls(edit realm, 3) == lap
  while realm.carts()[0].place != :highcrown { _ = realm.step(0.1) }
  realm.remove_road(:hoard, :highcrown)
  expect next_calls(edit realm, 3) == lap
}

test "a cut-off cart that loses its only stop waits, and changes coins at the hoard once it can" {
  var realm = cut_off_with([:silkmere, :applegarth])
  expect next_calls(edit realm, 1) == [Place.applegarth]
  for _ in 0..50 { _ = realm.step(0.1) }
  expect realm.toggle_stop(:crimson, :applegarth)
  waiting = copy realm.carts()[0]
  for _ in 0..50 { _ = realm.step(0.1) }
  expect realm.carts()[0] == waiting and waiting.status(realm.roads) == :waiting
  realm.build_road(Road(:hoard, :highcrown))
  expect next_calls(edit realm, 1) == [Place.hoard]
}

type Upsets = List<Upset> where it.size <= 12

// The calls are what's left of one lap, in its order, and then nothing but whole laps.
fn are_laps(made: [Place], lap: [Place]) -> Bool {
  made.size >= 3 * lap.size and List.filled_by(lap.size + 1, k => k).any(left => {
    made[..left] == lap.filter(stop => made[..left].has(stop))
      and made[left..] == List.filled_by(made.size - left, k => lap[k % lap.size])
  })
}

test "once its roads and round are left alone, each lap has every stop in reach, once, in order" (
  tapped: [Place; 4],
  upsets: Upsets,
) {
  var rig = Rig(Place.all, has_stalls: false)
  for town in tapped { _ = rig.cart.toggle_stop(town) }
  for upset in upsets + [Upset.wait(1)] { rig.undergo(upset) }
  rig.network.remove(each(Place.hoard, Place.eelmarsh), :highcrown)

  lap = (rig.cart.round + [Place.hoard]).filter(stop => rig.network.connects(rig.cart.place, stop))
  var made = List<Place>()
  for _ in 0..600 {
    rig.step(1)
    if new_call(rig.cart, rig.network) is some(place) { made.push(place) }
  }

  // With nowhere else to go, it changes coins once at most, and waits.
  expect if lap.size > 1 { are_laps(made, lap) } else { made.is_empty() or made == lap }
}
