import ../money/ledger { Ledger }
import ./kingdom { Kingdom }
import ./market { News, Stall }
import ./roads { Road }
import ./save

// The places where a cart with this round trades, in its first two minutes.
fn calls(round: [Place]) -> List<Place> {
  var shares: List<Purse> = [load]
  stalls = market.open_stalls(edit shares)
  var towns = Market { ledger: Ledger(shares), stalls }, network = Roads(), cart = Cart(:crimson, 1)
  network.build(Road(:hoard, :highcrown), 999)
  network.build(Road(:highcrown, :eelmarsh), 999)
  for town in round { _ = cart.toggle_stop(town) }

  var seen = List<Place>()
  for _ in 0..1200 {
    cart.step(0.1, edit towns, network)
    if cart.status(network) is :trading(place) and seen.last() != place {
      expect places.place_at(cart.walker.at) == place
      seen.push(place)
    }
  }

  seen
}

test "a cart calls at its stops in order, passes through other towns, and goes round again" {
  expect calls([:eelmarsh, :highcrown])[..4] == [Place.eelmarsh, :highcrown, :hoard, :eelmarsh]
}

test "a stop that no road leads to is skipped" {
  expect calls([:silkmere, :highcrown])[..3] == [Place.highcrown, :hoard, :highcrown]
  expect calls([:silkmere]).is_empty()
}

test "a round has up to four towns, and choosing one again takes it off" {
  var cart = Cart(:crimson, 1)
  expect not cart.toggle_stop(:hoard)
  for town in places.towns[..4] { expect cart.toggle_stop(town) }
  expect not cart.toggle_stop(:ewesdale)
  expect cart.toggle_stop(:silkmere)
  expect cart.round == [Place.highcrown, :saltmarket, :barleywick]
}

test "a cart that's cut off from the hoard goes round the towns that it can reach" {
  var shares: List<Purse> = [load]
  stalls = market.open_stalls(edit shares)
  var towns = Market { ledger: Ledger(shares), stalls }, network = Roads(), cart = Cart(:crimson, 1)
  network.build(Road(:hoard, :highcrown), 999)
  network.build(Road(:highcrown, :eelmarsh), 999)
  expect cart.status(network) == :idle
  expect cart.toggle_stop(:highcrown) and cart.toggle_stop(:eelmarsh)
  cart.step(0.1, edit towns, network)
  expect towns.news == [News.carted(:hoard, :highcrown, load)]

  network.remove(:hoard, :highcrown)
  for _ in 0..300 { cart.step(0.1, edit towns, network) }
  expect towns.news[1..4].map(news => news is :carted(_, :eelmarsh, _)) == [true, false, true]

  network.remove(:highcrown, :eelmarsh)
  for _ in 0..200 { cart.step(0.1, edit towns, network) }
  expect cart.status(network) == :waiting
}

type Heap = Int where 0 <= it <= 200

test "a cart brings home the pennies and bits that a town has heaped up" (
  pennies: [Heap; 3],
  bits: [Heap; 3],
) {
  town = each(places.towns)
  var shares: List<Purse> = [load], stalls = List<Stall>()
  for slot in 0..3 {
    shares.push([12 + pennies[slot], 8 + bits[slot], 6, 3, 1])
    stalls.push(Stall { town, slot, till: shares.size })
  }

  var towns = Market { ledger: Ledger(shares), stalls }, network = Roads(), cart = Cart(:crimson, 1)
  before = towns.coins_in(:hoard)
  network.build(Road(:hoard, town), 999)
  expect cart.toggle_stop(town)
  for _ in 0..60 * 60 { cart.step(1, edit towns, network) }
  expect cart.toggle_stop(town)
  for _ in 0..60 { cart.step(1, edit towns, network) }

  // Each till and the cart may keep up to nine, since it can take ten to make an even swap.
  expect towns.coins_in(:hoard)[coins.penny] - before[coins.penny] >= pennies.sum() - 4 * 9
  expect towns.coins_in(:hoard)[coins.bit] - before[coins.bit] >= bits.sum() - 4 * 9
}

test "a cart that's cut off on its way home goes back to its only stop" {
  var shares: List<Purse> = [load]
  stalls = market.open_stalls(edit shares)
  var towns = Market { ledger: Ledger(shares), stalls }, network = Roads(), cart = Cart(:crimson, 1)
  network.build(Road(:hoard, :highcrown), 999)
  network.build(Road(:highcrown, :eelmarsh), 999)
  expect cart.toggle_stop(:eelmarsh)
  while cart.status(network) != :bound_for(:hoard) { cart.step(0.1, edit towns, network) }

  network.remove(:hoard, :highcrown)
  for _ in 0..300 { cart.step(0.1, edit towns, network) }
  expect places.place_at(cart.walker.at) == :eelmarsh
}

test "whenever a road is taken up, a cart goes on calling at the stops that it can reach" (
  tapped: List<Place>,
  seconds: u8,
) {
  var shares: List<Purse> = [load]
  stalls = market.open_stalls(edit shares)
  var towns = Market { ledger: Ledger(shares), stalls }, network = Roads(), cart = Cart(:crimson, 1)
  for place in Place.all {
    if place != :highcrown { network.build(Road(place, :highcrown), 999) }
  }

  for town in tapped { _ = cart.toggle_stop(town) }
  for _ in 0..seconds { cart.step(1, edit towns, network) }
  network.remove(each(Place.all), :highcrown)
  for _ in 0..150 { cart.step(1, edit towns, network) }

  var visited = Set<Place>()
  for _ in 0..150 {
    cart.step(1, edit towns, network)
    if cart.walker.has_arrived() { visited.add(cart.place) }
  }

  expect cart.round.all(stop => visited.has(stop) or not network.connects(cart.place, stop))
}

fn cart_with(round: [Place]) -> Cart {
  var cart = Cart(:crimson, 1)
  expect cart.set_round(round).is_empty()
  cart
}

test "a fair's host leads a round, which still has up to four towns, and which comes back whole" {
  full: List<Place> = [:highcrown, :eelmarsh, :silkmere, :ewesdale]
  cases: List<(List<Place>, Place, List<Place>)> = [
    ([], :applegarth, [:applegarth]),
    ([:applegarth], :applegarth, [:applegarth]),
    (full[..3].list(), :applegarth, [:applegarth, :highcrown, :eelmarsh, :silkmere]),
    (full, :applegarth, [:applegarth, :highcrown, :eelmarsh, :silkmere]),
    (full, :highcrown, full),
    (full, :silkmere, [:silkmere, :highcrown, :eelmarsh, :ewesdale]),
    (full, :ewesdale, [:ewesdale, :highcrown, :eelmarsh, :silkmere]),
  ]

  for (usual, host, sent) in cases {
    var cart = cart_with(usual)
    cart.send_to_fair(host)
    expect cart.round == sent
    cart.resume_usual_round()
    expect cart == cart_with(usual)
  }
}

test "a tap that's refused doesn't change a sent round, but a tap and its undoing do" {
  usual: List<Place> = [:highcrown, :eelmarsh, :silkmere, :ewesdale]
  var refused = cart_with(usual)
  refused.send_to_fair(:applegarth)
  var undone = copy refused
  expect not refused.toggle_stop(:hoard) and not refused.toggle_stop(:ewesdale)
  expect undone.toggle_stop(:silkmere) and undone.toggle_stop(:silkmere)
  refused.resume_usual_round()
  undone.resume_usual_round()
  expect refused.round == usual
  expect undone.round == [Place.applegarth, :highcrown, :eelmarsh, :silkmere]
}

test "wherever a cart is on its lap, the next town where it changes coins is the fair's host" (
  tapped: List<Place>,
  seconds: u8,
) {
  var shares: List<Purse> = [load]
  stalls = market.open_stalls(edit shares)
  var towns = Market { ledger: Ledger(shares), stalls }, network = Roads(), cart = Cart(:crimson, 1)
  for town in places.towns {
    if town != :highcrown { network.build(Road(town, :highcrown), 999) }
  }

  network.build(Road(:hoard, :highcrown), 999)
  for town in tapped { _ = cart.toggle_stop(town) }
  for _ in 0..seconds { cart.step(1, edit towns, network) }
  if each(false, true) and cart.place != :hoard { network.remove(:hoard, :highcrown) }

  host = each(places.towns)
  cart.send_to_fair(host)
  for _ in 0..60 {
    cart.step(1, edit towns, network)
    if cart.pause == trading_seconds { break }
  }

  expect cart.pause == trading_seconds and places.place_at(cart.walker.at) == host
}

// A new game in which Crimson has set out, been given this round, and lost the Hoard's road.
fn cut_off_with(round: [Place]) -> Kingdom {
  var realm = Kingdom.opening(1)
  _ = realm.step(0.1)
  expect realm.set_round(:crimson, round).is_empty()
  realm.remove_road(:hoard, :highcrown)
  realm
}

// Plays until Crimson next starts to change coins, and says where that is.
fn next_call(edit realm: Kingdom) -> Place {
  for _ in 0..600 {
    _ = realm.step(0.1)
    if realm.carts()[0].pause == trading_seconds { return realm.carts()[0].place }
  }

  panic("it has stopped calling")
}

test "a cut-off cart calls at three stops in order, lap after lap, and then finishes one for home" {
  lap: List<Place> = [:highcrown, :applegarth, :eelmarsh]
  round = if each(false, true) { lap } else { [Place.highcrown, :silkmere] + lap[1..] }
  var realm = cut_off_with(round)
  expect realm.carts()[0].stops_out_of_reach(realm.roads) == round.filter(stop => stop == :silkmere)
  for stop in lap + [Place.highcrown] { expect next_call(edit realm) == stop }

  var rejoined = copy realm
  for k in 1..12 { expect next_call(edit realm) == lap[k % 3] }

  rejoined.build_road(Road(:hoard, :highcrown))
  for stop in [Place.applegarth, :eelmarsh, :hoard, :highcrown] {
    expect next_call(edit rejoined) == stop
  }
}

test "on a ring of four, a cut-off cart is at each town every 33 seconds, even across a reload" {
  ring: List<Place> = [:highcrown, :silkmere, :barleywick, :applegarth]
  var realm = cut_off_with(ring), times = List<F64>()
  realm.build_road(Road(:highcrown, :silkmere))
  realm.build_road(Road(:barleywick, :applegarth))
  for k in 0..5 * 4 {
    if k == 10 {
      realm = save.read(save.write(realm)) else panic("it was refused")
    }

    expect next_call(edit realm) == ring[k % 4]
    times.push(realm.time)
    if k >= 4 { expect 32 < times[k] - times[k - 4] < 34 }
  }
}

test "a cart that's cut off as it passes its first stop on the way home starts its next lap there" {
  var realm = cut_off_with([:highcrown, :applegarth, :eelmarsh])
  realm.build_road(Road(:hoard, :highcrown))
  while next_call(edit realm) != :eelmarsh {}
  while realm.carts()[0].place != :highcrown { _ = realm.step(0.1) }
  realm.remove_road(:hoard, :highcrown)
  for stop in realm.carts()[0].round.list() { expect next_call(edit realm) == stop }
}

test "a cut-off cart that loses its only stop waits, and changes coins at the hoard once it can" {
  var realm = cut_off_with([:silkmere, :applegarth])
  expect next_call(edit realm) == :applegarth
  for _ in 0..50 { _ = realm.step(0.1) }
  expect realm.toggle_stop(:crimson, :applegarth)
  waiting = copy realm.carts()[0]
  for _ in 0..50 { _ = realm.step(0.1) }
  expect realm.carts()[0] == waiting and waiting.status(realm.roads) == :waiting
  realm.build_road(Road(:hoard, :highcrown))
  expect next_call(edit realm) == :hoard
}

type Upset = build(Place, Place) | take_up(Place) | stop(Place) | send(Place) | resume | wait(u8)
type Upsets = List<Upset> where it.size <= 12

// The calls are what's left of one lap, in its order, and then nothing but whole laps.
fn are_laps(made: [Place], lap: [Place]) -> Bool {
  made.size >= 3 * lap.size and List.filled_by(lap.size + 1, k => k).any(left => {
    made[..left] == lap.filter(stop => made[..left].has(stop))
      and made[left..] == List.filled_by(made.size - left, k => lap[k % lap.size])
  })
}

test "once its roads and round are left alone, each lap has every stop in reach, once, in order" (
  tapped: [Place; 4],
  upsets: Upsets,
) {
  var towns = Market { ledger: Ledger([load]), stalls: [] }
  var network = Roads(), cart = Cart(:crimson, 1)
  for place in Place.all {
    if place != :highcrown { network.build(Road(place, :highcrown), 9999) }
  }

  for town in tapped { _ = cart.toggle_stop(town) }
  for upset in upsets + [Upset.wait(1), Upset.take_up(each(Place.hoard, Place.eelmarsh))] {
    match upset {
      :build(from, to) => network.build(Road(from, to), 9999) catch _ {}
      :take_up(place) => network.remove(place, :highcrown)
      :stop(town) => _ = cart.toggle_stop(town)
      :send(host) => if host != :hoard { cart.send_to_fair(host) }
      :resume => cart.resume_usual_round()
      :wait(seconds) => for _ in 0..seconds { cart.step(1, edit towns, network) }
    }
  }

  lap = (cart.round + [Place.hoard]).filter(stop => network.connects(cart.place, stop))
  var made = List<Place>()
  for _ in 0..600 {
    cart.step(1, edit towns, network)
    if cart.pause == trading_seconds { made.push(cart.place) }
  }

  // With nowhere else to go, it changes coins once at most, and waits.
  expect if lap.size > 1 { are_laps(made, lap) } else { made.is_empty() or made == lap }
}
