// The carts' rounds, against a plain model.
import random
import ./carts { Livery }
import ./kingdom { Kingdom, fleet_of }
import ./places { Place }

// The rounds, by README.md's rules. `before` has those that will go back when the fair closes.
type PlainRounds {
  rounds: List<List<Place>> = [[:highcrown], [], [], [], []],
  before: Map<Int, List<Place>> = Map(),
  is_pressed: Bool = false,
}

fn PlainRounds.tap(edit self, cart: Int, town: Place) {
  was = copy @rounds[cart]
  if was.has(town) {
    @rounds[cart] = was.filter(stop => stop != town)
  } else if town != :hoard and was.size < 4 {
    @rounds[cart].push(town)
  }

  if @rounds[cart] != was { _ = @before.swap_remove(cart) }
}

fn PlainRounds.drag(edit self, cart: Int, towns: [Place]) {
  was = replace(edit @rounds[cart], [])
  for town in towns {
    if @rounds[cart].size < 4 { @rounds[cart].push(town) }
  }

  if @rounds[cart] != was { _ = @before.swap_remove(cart) }
}

fn PlainRounds.press(edit self, host: Place, earned: Int) {
  if replace(edit @is_pressed, true) { return }
  for cart in 0..earned {
    @before[cart] = @rounds[cart]
    @rounds[cart] = [host]
    for town in @before.get(cart) else [] {
      if town != host and @rounds[cart].size < 4 { @rounds[cart].push(town) }
    }
  }
}

fn PlainRounds.close(edit self) {
  for cart, round in replace(edit @before, Map()) { @rounds[cart] = round }
  @is_pressed = false
}

test "through ten fairs of taps, drags and presses, the rounds are those of a plain model" {
  set_time_limit(3m)
  seed = each(1..=3)
  var kingdom = Kingdom.opening(seed), rng = random.new(seed), plain = PlainRounds {}, presses = 0
  for _ in 0..20 * 60 * 10 {
    (cart, town) = (rng.below(kingdom.carts().size), Place.all[rng.below(8)])
    if rng.below(100) == 0 {
      _ = kingdom.toggle_stop(Livery.all[cart], town)
      plain.tap(cart, town)
    }

    // Half of the drags begin by going over the round that's there.
    if rng.below(300) == 0 {
      var others = copy places.towns
      rng.shuffle(edit others)
      traced = if rng.below(2) == 0 { copy plain.rounds[cart] } else { [] }
      towns = traced + others[..rng.below(6)].filter(other => not traced.has(other))
      left_out = kingdom.set_round(Livery.all[cart], towns)
      plain.drag(cart, towns)
      expect plain.rounds[cart] + left_out == towns
    }

    if rng.below(250) == 0 {
      if kingdom.send_carts_to_fair() { presses += 1 }
      if kingdom.market.fair.stage is :announced(host) | :open(host) {
        plain.press(host, kingdom.carts().size)
      }
    }

    was_open = kingdom.market.fair.stage is :open(_)
    _ = kingdom.step(0.1)
    if was_open and kingdom.market.fair.stage is not :open(_) { plain.close() }
    expect fleet_of(kingdom).map(driven => driven.round) == plain.rounds
  }

  expect presses >= 7
}
