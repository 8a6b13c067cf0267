// Whole games, by a player who touches nothing and by one who has a plan.
import ./carts { Livery }
import ./kingdom { Kingdom }
import ./places { Place }
import ./roads { Road }
import ./setups { give_every_cart }

const lasting_roads: List<(Place, Place)> = [
  (:hoard, :silkmere), (:eelmarsh, :saltmarket), (:hoard, :ewesdale), (:ewesdale, :saltmarket),
]

table usual_round(livery: Livery) -> List<Place> {
  :crimson => [:eelmarsh, :highcrown]
  :azure   => [:barleywick, :silkmere]
  :violet  => [:eelmarsh, :saltmarket]
  :lime    => [:applegarth, :highcrown]
  :rose    => [:ewesdale]
}

// Returns false if it's refused.
fn try_to_join(edit realm: Kingdom, from: Place, to: Place) -> Bool {
  realm.build_road(Road(from, to)) catch _ { return false }
  true
}

// `extra` has the roads that were built for this fair alone.
type Planner { extra: List<(Place, Place)> = [] }

fn Planner.between_fairs(edit self, edit realm: Kingdom) {
  for (from, to) in replace(edit @extra, []) { realm.remove_road(from, to) }
  for (from, to) in lasting_roads {
    if realm.roads.between(from, to) is none and not try_to_join(edit realm, from, to) { break }
  }

  for livery in Livery.all[..realm.carts().size] {
    expect realm.set_round(livery, usual_round(livery)).is_empty()
  }
}

fn Planner.for_fair(edit self, edit realm: Kingdom, host: Place) {
  wanted = if realm.court.verdicts.next_terms().least_served > 30 { 2 } else { 1 }
  for town in places.towns.sorted_by(town => (town.at() - host.at()).length()) {
    if realm.roads.neighbors(host).count(place => place != :hoard) >= wanted { break }
    if try_to_join(edit realm, host, town) { @extra.push((host, town)) }
  }

  give_every_cart(edit realm, [host])

  // The dragon is to arrive 20 seconds into the fair, which is with 25 to go.
  flight = (host.at() - Place.hoard.at()).length() / 17 + 0.5
  if realm.market.fair.stage is :open(_) and realm.market.fair.seconds <= 25 + flight {
    _ = realm.send_dragon(host)
  }
}

// Plays until the game is decided, with orders every second if there's a plan.
pub fn played_out(seed: Int, has_a_plan: Bool) -> Kingdom {
  var realm = Kingdom.opening(seed), planner = Planner {}
  while realm.court.verdicts.ending() is none {
    if has_a_plan {
      match realm.court.hearing?.host {
        some(host) => planner.for_fair(edit realm, host)
        none => planner.between_fairs(edit realm)
      }
    }

    for _ in 0..10 { _ = realm.step(0.1) }
  }

  realm
}

fn minutes_played(realm: Kingdom) -> F64 { (realm.time - 70) / 60 }

test "a player who touches nothing loses" {
  set_time_limit(3m)
  expect played_out(each(1..=10), false).court.verdicts.ending() == :lost
}

test "a player who prepares for each fair wins, in 14 to 19 minutes" {
  set_time_limit(3m)
  realm = played_out(each(1..=10), true)
  given = realm.court.verdicts
  expect given.ending() == :won and 14 <= minutes_played(realm) <= 19
  expect places.towns.all(town => given.has_charter(town)) and 7 <= given.all.size <= 9
}
