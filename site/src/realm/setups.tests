// Kingdoms and verdicts for any test to start from.
import json
import ./carts { Livery }
import ./fairs { Fair, Stage }
import ./kingdom { Kingdom }
import ./places { Place }
import ./roads { Road }
import ./save
import ./verdicts { Counts, Verdicts }

pub fn loaded_from(text: Str) -> Kingdom { save.read(text) else panic("the save was refused") }

// Barleywick has had these rebukes, and then these towns have won their charters.
pub fn verdicts_of(chartered: [Place], rebukes: Int = 0) -> Verdicts {
  var given = Verdicts()
  rebuke(edit given, :barleywick, rebukes)
  for town in chartered { given.judge(town, Counts { served: 188, kept_waiting: 0 }) }
  given
}

pub fn rebuke(edit given: Verdicts, town: Place, times: Int) {
  for _ in 0..times { given.judge(town, Counts { served: 24, kept_waiting: 188 }) }
}

// The same game, as if its last fair had just closed, and these were its verdicts.
pub fn with_verdicts(realm: Kingdom, given: Verdicts) -> Kingdom {
  text = save.write(realm)
    .replace(json.encode(realm.court), `{"verdicts":` + json.encode(given) + "}")
    .replace(json.encode(realm.market.fair), json.encode(Fair()))
  loaded_from(text)
}

pub fn play_for(edit realm: Kingdom, seconds: Int) {
  for _ in 0..seconds * 10 { _ = realm.step(0.1) }
}

pub fn played_until(take realm: Kingdom, is_done: fn(Kingdom) -> Bool) -> Kingdom {
  while not is_done(realm) { _ = realm.step(0.1) }
  realm
}

pub fn in_the_fairs_last_second(realm: Kingdom) -> Kingdom {
  played_until(realm, now => now.market.fair.stage is :open(_) and now.market.fair.seconds <= 1)
}

// The same game, with this stage of a fair that isn't judged.
pub fn with_fair(realm: Kingdom, stage: Stage, seconds: Int) -> Kingdom {
  fair = match stage {
    :quiet => json.fill(`{"stage":"quiet","seconds":?}`, seconds)
    :announced(host) => json.fill(`{"stage":{"announced":?},"seconds":?}`, host.name, seconds)
    :open(host) => json.fill(`{"stage":{"open":?},"seconds":?}`, host.name, seconds)
  }

  loaded_from(save.write(realm).replace(json.encode(realm.market.fair), fair))
}

pub fn give_every_cart(edit realm: Kingdom, round: [Place]) {
  for livery in Livery.all[..realm.carts().size] {
    expect realm.set_round(livery, round).is_empty()
  }
}

// The hoard and two villages each have a road to Highcrown.
pub fn crossroads(seed: Int) -> Kingdom {
  var kingdom = Kingdom(seed)
  for place in [Place.hoard, Place.applegarth, Place.eelmarsh] {
    kingdom.build_road(Road(place, :highcrown))
  }

  kingdom
}

// Applegarth's fair has just been announced. Crimson's round is Highcrown → Eelmarsh, and Azure is
// idle.
pub fn before_applegarths_fair() -> Kingdom {
  var realm = played_until(Kingdom.opening(1), now => now.market.fair.stage != :quiet)
  expect realm.market.fair.stage == :announced(:applegarth)
  expect realm.toggle_stop(:crimson, :eelmarsh)
  realm
}

// A game that has earned all five carts, on the roads that it began with, and has no verdicts.
pub fn master_of_the_mint() -> Kingdom {
  realm = played_until(Kingdom.opening(1), now => now.chronicle.rank() == :master)
  with_verdicts(realm, Verdicts())
}
