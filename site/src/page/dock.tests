import ../realm/carts { Rig, Upset }
import ../realm/places { Place }

// What the cart's button says, starting with what it's doing.
fn words(cart: Cart, network: Roads) -> List<Text> {
  [cart_status(cart, network)] + road_warnings(cart, network)
}

// It's where the cart is, or the end of the road that it's heading for.
fn whereabouts(cart: Cart) -> Place {
  places.place_at(cart.walker.destination()) else panic("a cart only drives to places")
}

fn places_in_reach(start: Place, network: Roads) -> Set<Place> {
  var reached = Set.of([start])
  for _ in Place.all {
    for road in network.all {
      if reached.has(road.from) { reached.add(road.to) }
      if reached.has(road.to) { reached.add(road.from) }
    }
  }

  reached
}

fn missing_roads(cart: Cart, network: Roads) -> List<Text> {
  reached = places_in_reach(whereabouts(cart), network)
  var lines: List<Text> = match cart.round.filter(stop => not reached.has(stop)) {
    [] => []
    [a] => ["No way to {a.title}"]
    [a, b] => ["No way to {a.title} and {b.title}"]
    [a, b, c] => ["No way to {a.title}, {b.title} and {c.title}"]
    [a, b, c, d] => ["No way to {a.title}, {b.title}, {c.title} and {d.title}"]
    else => panic("a round has up to four stops")
  }

  if not reached.has(:hoard) { lines.push("Cut off from the Hoard") }
  lines
}

// Tells what a cart is doing by watching a copy of it, until that has stood still for two seconds.
fn doings_that_fit(rig: Rig) -> List<Text> {
  (cart, network) = (rig.cart, rig.network)
  var future = copy rig, still = 0
  while still < 4 {
    from = copy future.cart.walker.at
    future.step(0.5)
    still = if future.cart.walker.at == from { still + 1 } else { 0 }
  }

  if not cart.walker.has_arrived() { return ["To {whereabouts(future.cart).title}"] }

  // One that's standing may be in the last moments of changing coins.
  if future.cart.walker.at != cart.walker.at {
    return ["To {whereabouts(future.cart).title}", "Changing coins"]
  }

  future.step(0.5, times: 10)
  if future.cart != cart { return ["Changing coins"] }
  if missing_roads(cart, network).is_empty() { ["Idle"] } else { ["Waiting for a road"] }
}

type Upsets = List<Upset> where it.size <= 20

test "whatever the roads and the round, a cart's button tells the truth at every moment" (
  stops: [Place; 3],
  upsets: Upsets,
) {
  var rig = Rig([:hoard, :applegarth, :eelmarsh, :silkmere], has_stalls: false)
  for town in stops { _ = rig.cart.toggle_stop(town) }
  for upset in upsets + [Upset.take_up(each(u8(0), u8(1))), Upset.wait(39)] {
    // Every moment of a wait is looked at, so here it's just 1 to 40 half seconds.
    if upset is :wait(length) {
      for _ in 0..=length % 40 {
        expect_the_truth(rig)
        rig.step(0.5)
      }
    } else {
      rig.undergo(upset)
    }

    expect_the_truth(rig)
  }
}

fn expect_the_truth(rig: Rig) {
  said = words(rig.cart, rig.network)
  expect doings_that_fit(rig).has(said[0])
  expect said[1..] == missing_roads(rig.cart, rig.network)
}
