import ../money/ledger { Ledger }
import ../realm/carts
import ../realm/market { Market }
import ../realm/places { Place }
import ../realm/roads { Road }

// What the cart's button says, starting with what it's doing.
fn words(cart: Cart, network: Roads) -> List<Text> {
  [cart_status(cart, network)] + road_warnings(cart, network)
}

// It's where the cart is, or the end of the road that it's heading for.
fn whereabouts(cart: Cart) -> Place {
  places.place_at(cart.walker.destination()) else panic("a cart only drives to places")
}

fn places_in_reach(start: Place, network: Roads) -> Set<Place> {
  var reached = Set.of([start])
  for _ in Place.all {
    for road in network.all {
      if reached.has(road.from) { reached.add(road.to) }
      if reached.has(road.to) { reached.add(road.from) }
    }
  }

  reached
}

fn missing_roads(cart: Cart, network: Roads) -> List<Text> {
  reached = places_in_reach(whereabouts(cart), network)
  var lines: List<Text> = match cart.round.filter(stop => not reached.has(stop)) {
    [] => []
    [a] => ["No way to {a.title}"]
    [a, b] => ["No way to {a.title} and {b.title}"]
    [a, b, c] => ["No way to {a.title}, {b.title} and {c.title}"]
    [a, b, c, d] => ["No way to {a.title}, {b.title}, {c.title} and {d.title}"]
    else => panic("a round has up to four stops")
  }

  if not reached.has(:hoard) { lines.push("Cut off from the Hoard") }
  lines
}

fn empty_market() -> Market { Market { ledger: Ledger([carts.load]), stalls: [] } }

// Tells what a cart is doing by watching a copy of it, until that has stood still for two seconds.
fn doings_that_fit(cart: Cart, network: Roads) -> List<Text> {
  var future = copy cart, towns = empty_market(), still = 0
  while still < 4 {
    from = copy future.walker.at
    future.step(0.5, edit towns, network)
    still = if future.walker.at == from { still + 1 } else { 0 }
  }

  if not cart.walker.has_arrived() { return ["To {whereabouts(future).title}"] }

  // One that's standing may be in the last moments of changing coins.
  if future.walker.at != cart.walker.at {
    return ["To {whereabouts(future).title}", "Changing coins"]
  }

  for _ in 0..10 { future.step(0.5, edit towns, network) }
  if future != cart { return ["Changing coins"] }
  if missing_roads(cart, network).is_empty() { ["Idle"] } else { ["Waiting for a road"] }
}

type Order = build(Place, Place) | take_up(u8) | stop(Place) | send(Place) | resume | wait(Ticks)
type Ticks = Int where 1 <= it <= 40
type Orders = List<Order> where it.size <= 20

test "whatever the roads and the round, a cart's button tells the truth at every moment" (
  stops: [Place; 3],
  orders: Orders,
) {
  var cart = Cart(:crimson, 1), towns = empty_market(), network = Roads()
  for place in [Place.hoard, :applegarth, :eelmarsh, :silkmere] {
    network.build(Road(place, :highcrown), 9999)
  }

  for town in stops { _ = cart.toggle_stop(town) }
  for order in orders + [Order.take_up(each(u8(0), u8(1))), Order.wait(40)] {
    match order {
      :build(from, to) => network.build(Road(from, to), 9999) catch _ {}
      :take_up(number) => if not network.all.is_empty() {
        road = copy network.all[Int(number) % network.all.size]
        network.remove(road.from, road.to)
      }
      :stop(town) => _ = cart.toggle_stop(town)
      :send(host) => if host != :hoard { cart.send_to_fair(host) }
      :resume => cart.resume_usual_round()
      :wait(ticks) => for _ in 0..ticks {
        expect_the_truth(cart, network)
        cart.step(0.5, edit towns, network)
      }
    }

    expect_the_truth(cart, network)
  }
}

fn expect_the_truth(cart: Cart, network: Roads) {
  said = words(cart, network)
  expect doings_that_fit(cart, network).has(said[0])
  expect said[1..] == missing_roads(cart, network)
}
