// Games of random orders, which stay sound, and whose saves come back the same.
import random
import shading
import ./carts { Livery }
import ./kingdom { Kingdom, is_same_game }
import ./places { Place }
import ./roads { Road }
import ./save
import ./setups { loaded_from, play_for }

type Order =
  | build(Place, Place)
  | take_up(u8)
  | stop(Livery, Place)
  | wake(Place)
  | send_carts
  | wait(u8)

type Orders = List<Order> where it.size <= 30

fn Kingdom.obey(edit self, order: Order) {
  match order {
    :build(from, to) => @build_road(Road(from, to)) catch _ { return }
    :take_up(number) => if not @roads.all.is_empty() {
      road = copy @roads.all[Int(number) % @roads.all.size]
      @remove_road(road.to, road.from)
    }
    :stop(livery, town) => _ = @toggle_stop(livery, town)
    :wake(town) => _ = @send_dragon(town)
    :send_carts => _ = @send_carts_to_fair()
    :wait(tenths) => for _ in 0..tenths { _ = @step(0.1) }
  }
}

test "whatever the player does, each queue has just those who are waiting there" (
  seed: u8,
  orders: Orders,
) {
  var kingdom = Kingdom.opening(seed)
  for order in orders {
    kingdom.obey(order)
    play_for(edit kingdom, 1)
    expect kingdom.is_sound()
    for number, stall in kingdom.market.stalls {
      waiting =
        kingdom.folk.filter(person => person.doing is :queueing(errand) and errand.stall == number)
      expect stall.queue.sorted() == waiting.map(person => person.purse)
      expect waiting.all(person => person.is_glum)
    }
  }
}

test "whatever the player has done, a saved game comes back the same, and plays on the same" (
  seed: u8,
  before: Orders,
  after: Orders,
) {
  var kingdom = Kingdom.opening(seed)
  for order in before { kingdom.obey(order) }
  var loaded = loaded_from(save.write(kingdom))
  expect is_same_game(loaded, kingdom)

  for order in after + [Order.wait(100)] {
    kingdom.obey(order)
    loaded.obey(order)
  }

  expect is_same_game(loaded, kingdom)
}

test "at no moment of a long game would its save be refused" {
  set_time_limit(3m)
  var kingdom = Kingdom.opening(1), rng = random.new(each(1..=2))
  kingdom.build_road(Road(:hoard, :silkmere))
  for tick in 0..20 * 60 * 10 {
    (from, to) = (Place.all[rng.below(8)], Place.all[rng.below(8)])
    match tick % 100 {
      0 => kingdom.obey(:stop(Livery.all[rng.below(5)], to))
      10 => if from == to { kingdom.obey(:send_carts) }
      25 => kingdom.obey(:wake(to))
      50 => kingdom.remove_road(from, to)
      75 => {
        // This may be far out to sea.
        bend = shading.vec2(F32(rng.between(-50, 250)), F32(rng.between(-50, 170)))
        kingdom.build_road(Road(from, to, [bend])) catch _ {}
      }
      else => {}
    }

    _ = kingdom.step(0.1)
    expect kingdom.is_sound()
  }

  expect kingdom.carts().size >= 4  // It has been through most of the ranks.
}

// The answers were recorded from the game as it was before it had saves.
test "ten minutes of assorted orders give the trade that they always have" {
  var kingdom = Kingdom.opening(1), rng = random.new(7), fingerprint = 0
  for _ in 0..10 * 60 / 3 {
    (from, to) = (Place.all[rng.below(8)], Place.all[rng.below(8)])
    kingdom.obey(match rng.below(8) {
      0 => :take_up(u8(rng.below(256)))
      1 => :wake(to)
      2..=4 => :build(from, to)
      else => :stop(Livery.all[rng.below(5)], to)
    })

    kingdom.obey(:wait(30))
  }

  for purse in kingdom.market.ledger.purses {
    for count in purse { fingerprint = (fingerprint * 31 + count) % 1_000_000_007 }
  }

  expect (kingdom.chronicle.renown, fingerprint) == (1200, 798876781)
}
