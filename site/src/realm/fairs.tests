import random
import ./roads { Road }
import ./setups { verdicts_of }
import ./verdicts { Counts }

fn network_of(ends: [(Place, Place)]) -> Roads {
  var network = Roads()
  for (from, to) in ends {
    network.build(Road(from, to), 999) catch _ { panic("it was refused") }
  }

  network
}

// Every town that's announced in a hundred tries.
fn hosts(network: Roads, given: Verdicts) -> List<Place> {
  var rng = random.new(1)
  stages = List.filled_by(100, _ => announce(network, given, edit rng).stage)
  places.towns.filter(town => stages.has(:announced(town)))
}

const first_roads: List<(Place, Place)> = [
  (:hoard, :highcrown), (:highcrown, :applegarth), (:highcrown, :eelmarsh),
  (:silkmere, :barleywick),
]

test "the host has a road and no charter, or else just no charter" {
  last_two: List<Place> = [:saltmarket, :ewesdale]
  given = verdicts_of(places.towns.filter(town => not last_two.has(town)))
  expect hosts(network_of(first_roads), given) == last_two
  expect hosts(network_of(first_roads + [(Place.eelmarsh, Place.saltmarket)]), given)
    == [Place.saltmarket]
  expect hosts(network_of([(:hoard, :ewesdale)]), given) == [Place.ewesdale]
  expect hosts(Roads(), Verdicts()) == places.towns
}

test "once the game is decided, the host is any town that has a road, and there may be none" {
  var given = verdicts_of(places.towns.filter(town => town != :ewesdale))
  served: Size = each(0, 99)
  while given.ending() is none { given.judge(:ewesdale, Counts { served, kept_waiting: 0 }) }
  expect hosts(network_of([(:hoard, :silkmere)]), given) == [Place.silkmere]
  expect hosts(Roads(), given).is_empty()
}
