import json { Tree }
import ./court { Court }
import ./places { Place }
import ./roads { Road }
import ./setups { loaded_from, verdicts_of, with_verdicts }
import ./verdicts { Terms }

// A save with queues, receipts and a fair in it, and with a cart and the dragon on their way.
fn busy() -> Text {
  var realm = Kingdom.opening(1)
  realm.build_road(Road(:hoard, :silkmere))
  for _ in 0..520 { _ = realm.step(0.1) }
  expect realm.toggle_stop(:azure, :silkmere) and realm.send_dragon(:silkmere)
  for _ in 0..10 { _ = realm.step(0.1) }
  write(realm)
}

test "a save that's cut off anywhere is refused" {
  whole = busy()
  expect read(whole) is not none and read(whole.first_bytes(whole.size - 1)) is none
  for part in 0..50 {
    expect read(whole.first_bytes(whole.size * part / 50)) is none
  }
}

fn parsed(text: Str) -> Tree { Tree.read_json(text) else panic("that isn't JSON") }

// A path names fields and positions, as in "fleet.0.round".
fn put(edit save: Tree, path: Str, value: Str) {
  expect save.put_at(path.split('.').list(), parsed(value))
}

fn add(edit save: Tree, path: Str, more: Int) {
  number = save.edit_at(path.split('.').list(), (edit found) => found.as_int() else panic("no Int"))
  put(edit save, path, "{(number else panic("no such path")) + more}")
}

test "a save with a coin too many or too few, in any kind of purse, is refused" {
  save = parsed(busy())
  for purse in [0, 1, 22, 190, 195] {
    for coin in 0..5 {
      for more in [-1, 1] {
        var forged = copy save
        add(edit forged, "market.ledger.purses.{purse}.{coin}", more)
        expect read(forged.json()) is none
      }
    }
  }
}

test "a save in which the dragon has paid a stall is refused, though no coin is missing" {
  var save = parsed(busy())
  add(edit save, "market.ledger.purses.{each(0, 191, 195)}.0", -1)
  add(edit save, "market.ledger.purses.1.0", 1)
  expect read(save.json()) is none
}

test "a save whose roads take more paving than its rank has is refused" {
  var save = parsed(write(Kingdom.opening(1)))
  var network = copy Kingdom.opening(1).roads
  for (town, is_affordable) in [(Place.silkmere, true), (Place.ewesdale, false)] {
    network.build(Road(:hoard, town), 999)
    put(edit save, "roads", json.encode(network))
    expect (read(save.json()) is not none) == is_affordable
  }
}

fn errand(doing: Str, stall: Int, price: Int) -> Text {
  `{"DOING":{"customer":22,"home":"highcrown","stall":STALL,"price":PRICE,"is_selling":false}}`
    .replace("DOING", doing)
    .replace("STALL", "{stall}")
    .replace("PRICE", "{price}")
}

test "a save that breaks any other rule is refused" {
  var save = parsed(busy())
  put(edit save, "folk.0.doing", errand("going", 0, 19))
  expect read(save.json()) is not none

  forgeries: List<(Text, Text)> = [
    ("roads.all.0.leagues", "39"),
    ("roads.all.0.to", `"ewesdale"`),
    ("roads.all.0.points", `[{"x":102,"y":27},{"x":100,"y":67}]`),
    ("market.stalls.0.town", `"hoard"`),
    ("market.stalls.0.till", "2"),
    ("market.stalls.20.queue", "[22]"),
    ("market.news", `[{"gave_up":"silkmere"}]`),
    ("market.fair.stage", `{"open":"hoard"}`),
    ("market.fair.seconds", "26"),
    ("folk.0.doing", errand("queueing", 0, 19)),
    ("folk.0.doing", errand("going", 21, 19)),
    ("folk.0.doing", errand("going", 0, 18)),
    ("folk.0.doing.going.is_selling", "true"),
    ("folk.0.doing.going.customer", "23"),
    ("folk.0.seconds", "17"),
    ("folk.0.walker.at.x", "1e30"),
    ("fleet.0.livery", `"rose"`),
    ("fleet.0.round", `["hoard"]`),
    ("fleet.0.round", `["highcrown","highcrown"]`),
    ("fleet.0.round", `["highcrown","silkmere","eelmarsh","ewesdale","saltmarket"]`),
    ("fleet.1.place", `"ewesdale"`),
    ("fleet.1.pause", "1"),
    ("fleet.4.round", `["highcrown"]`),
    ("dragon.doing", `"sleeping"`),
    ("dragon.aloft", "2"),
    ("chronicle.renown", "4000"),
    ("chronicle.tallies", "[]"),
    ("chronicle.tallies.1.lost", "-1"),
    ("chronicle.tallies.1.latest.0.errand.price", "7"),
    ("drift.carried.0.1.0", `"NaN"`),
    ("time", "-1"),
    ("rng", "[0,0,0,0]"),
  ]

  for (path, value) in forgeries {
    var forged = copy save
    put(edit forged, path, value)
    expect (path, value, read(forged.json()) is none) == (path, value, true)
  }
}

// The path to everything in a tree, except that a list only gives its first two items.
fn paths_in(tree: Tree, path: Str) -> List<Text> {
  var found = List<Text>()
  match tree {
    :list(items) => for k, item in items[..min(items.size, 2)] {
      found += ["{path}{k}"] + paths_in(item, "{path}{k}.")
    }
    :object(fields) => for k, name in fields.names {
      found += ["{path}{name}"] + paths_in(fields.values[k], "{path}{name}.")
    }
    else => {}
  }

  found
}

test "whichever part of a save is damaged, it's refused, or else it plays on within the rules" {
  set_time_limit(3m)
  damage = each("0", "-1", "72057594037927935", "9223372036854775807", "[]", `"hoard"`)
  save = parsed(busy())
  expect_damage_to_be_harmless(save, paths_in(save, ""), damage)
}

fn expect_damage_to_be_harmless(save: Tree, paths: [Text], damage: Str) {
  for path in paths {
    var damaged = copy save
    put(edit damaged, path, damage)
    var realm = read(damaged.json()) else continue
    for _ in 0..100 { _ = realm.step(0.1) }
    expect (path, realm.is_sound()) == (path, true)
  }
}

// Applegarth has a charter, and the second fair has fairgoers on the road and in a queue.
fn mid_fair() -> Kingdom {
  var realm = Kingdom.opening(1)
  loop {
    _ = realm.step(0.1)
    trips = realm.court.hearing?.trips else continue
    pending = trips.filter(trip => trip.outcome == :pending)
    is_busy = pending.any(trip => trip.has_queued) and pending.any(trip => not trip.has_queued)
    if is_busy and realm.court.verdicts.has_charter(:applegarth) { return realm }
  }
}

test "a game that's loaded in mid-fair has the same counts, and comes to the same verdict" {
  var realm = mid_fair(), loaded = loaded_from(write(realm))
  expect loaded.court == realm.court
  while realm.court.hearing is not none {
    expect loaded.step(0.1) == realm.step(0.1)
    expect loaded.court == realm.court
  }

  expect loaded.court.verdicts.all.size == 2
}

// Each is a town, its two counts and its ruling, as in "silkmere 25 12 charter".
fn is_accepted(verdicts: [Str]) -> Bool {
  listed = verdicts.map(verdict => {
    [town, served, waiting, ruling] = verdict.words().list() else panic("a verdict has four parts")
    json.fill(
      `{"town":?,"counts":{"served":?,"kept_waiting":?},"ruling":?}`,
      town,
      served.to_int(),
      waiting.to_int(),
      ruling,
    )
  })

  var save = parsed(write(Kingdom.opening(1)))
  put(edit save, "court.verdicts.all", "[{listed.join(",")}]")
  read(save.json()) is not none
}

test "a save is refused unless its charters and rebukes follow from its counts" {
  (charter, rebuke) = ("silkmere 25 12 charter", "eelmarsh 24 0 rebuke")
  expect is_accepted([charter, rebuke, "eelmarsh 30 10 charter"])
  expect not is_accepted(["silkmere 24 12 charter"])
  expect not is_accepted(["silkmere 25 13 charter"])
  expect not is_accepted(["silkmere 25 12 rebuke"])
  expect not is_accepted(["silkmere 25 -1 charter"])
  expect not is_accepted(["hoard 25 12 charter"])
  expect not is_accepted([charter, "eelmarsh 25 12 charter"])
  expect not is_accepted([charter, "silkmere 30 10 charter"])
  expect is_accepted([rebuke, rebuke, rebuke])
  expect not is_accepted([rebuke, rebuke, rebuke, each(rebuke, charter)])
}

test "a save is refused unless the fair that it's judging is its own" {
  realm = mid_fair()
  trips = realm.court.hearing?.trips else panic("no fair is being judged")
  number = trips.find_where(trip => trip.outcome == :pending) else panic("nobody is on the way")
  (trip, pending) = (trips[number], "court.hearing.trips.{number}")
  stay_at_home =
    realm.folk.first_where(person => person.doing == :resting) else panic("all are out")
  save = parsed(write(realm))
  written = save.at("court").at("hearing").at("trips").item(number).json()
  forgeries: List<(Text, Text)> = [
    ("court.is_playing_on", "true"),
    ("court.hearing.host", `"applegarth"`),
    ("court.hearing.host", `"ewesdale"`),
    ("market.fair", `{"stage":"quiet","seconds":19}`),
    ("market.fair.stage", `{"open":"ewesdale"}`),
    ("{pending}.customer", "1"),
    ("{pending}.customer", "{stay_at_home.purse}"),
    ("{pending}.is_visitor", "{not trip.is_visitor}"),
    ("{pending}.has_queued", "{not trip.has_queued}"),
    ("court.hearing.trips", "[{written},{written}]"),
  ]

  for (path, value) in forgeries {
    var forged = copy save
    put(edit forged, path, value)
    expect (path, value, read(forged.json()) is none) == (path, value, true)
  }
}

test "damage to the court's part of a save in mid-fair is refused too, or else is harmless" {
  set_time_limit(3m)
  save = parsed(write(mid_fair()))
  paths = paths_in(save, "").filter(path => path.starts_with("court"))
  expect_damage_to_be_harmless(save, paths, each("0", "72057594037927935", "[]", "true", `"hoard"`))
}

// As the game wrote it before there were charters, at Master of the Mint with a fair open. A game
// that's already lost has the fairs that it had then.
fn from_before_charters() -> Text {
  var realm = with_verdicts(Kingdom.opening(1), verdicts_of([], rebukes: 3))
  expect realm.toggle_stop(:azure, :eelmarsh)
  while realm.chronicle.rank() != :master or realm.market.fair.stage is not :open(_) {
    _ = realm.step(0.1)
  }

  write(realm).replace(`"court":` + json.encode(realm.court) + ",", "")
}

fn size_and_fingerprint(text: Str) -> (Int, Int) {
  var fingerprint = 0
  for byte in text.bytes { fingerprint = (fingerprint * 31 + byte) % 1_000_000_007 }
  (text.size, fingerprint)
}

test "a save from before charters loses nothing, and its own fair isn't judged" {
  text = from_before_charters()

  // These answers were recorded from the game as it was then.
  expect size_and_fingerprint(text) == (126365, 407726722)

  var realm = loaded_from(text)
  expect write(realm).replace(`"court":` + json.encode(Court()) + ",", "") == text
  while realm.market.fair.stage is not :announced(_) {
    expect realm.court == Court()
    _ = realm.step(0.1)
  }

  expect realm.court.hearing is not none and realm.court.verdicts.all.is_empty()
  expect realm.court.verdicts.next_terms() == Terms { least_served: 25, most_waiting: 12 }
}

test "nor is a fair that was only announced in such a save" {
  var save = parsed(busy())
  expect save.remove("court") is not none
  var realm = loaded_from(save.json())
  expect realm.market.fair.stage is :announced(_)
  for _ in 0..110 * 10 { _ = realm.step(0.1) }
  expect realm.court == Court()
}

// The second fair is open at Eelmarsh, and Crimson's round is Highcrown → Eelmarsh.
fn in_eelmarshs_fair() -> Kingdom {
  var realm = Kingdom.opening(1)
  expect realm.toggle_stop(:crimson, :eelmarsh)
  for _ in 0..2100 { _ = realm.step(0.1) }
  expect realm.market.fair.stage == :open(:eelmarsh)
  realm
}

test "a save from before carts could be sent keeps its rounds, and they can be sent to its fair" {
  text = write(in_eelmarshs_fair())

  // These answers were recorded from the game as it was then.
  expect size_and_fingerprint(text) == (113796, 904371875)

  var realm = loaded_from(text)
  expect write(realm) == text and realm.carts()[0].round == [Place.highcrown, :eelmarsh]
  expect realm.send_carts_to_fair() and realm.carts()[0].round == [Place.eelmarsh, :highcrown]
}

test "a save keeps which rounds go back after the fair, and that the carts have been sent" {
  var realm = in_eelmarshs_fair()
  expect realm.send_carts_to_fair() and realm.toggle_stop(:azure, :applegarth)
  var loaded = loaded_from(write(realm))
  expect loaded.carts() == realm.carts() and not loaded.send_carts_to_fair()
  while loaded.market.fair.stage != :quiet { _ = loaded.step(0.1) }
  expect loaded.carts()[0].round == [Place.highcrown, :eelmarsh]
  expect loaded.carts()[1].round == [Place.eelmarsh, :applegarth]
  expect loaded.carts()[2].round.is_empty()
}

test "a save is refused unless its carts were sent to its own fair, from rounds that are true" {
  var realm = in_eelmarshs_fair()
  expect realm.toggle_stop(:crimson, :silkmere) and realm.toggle_stop(:crimson, :ewesdale)
  expect realm.send_carts_to_fair()
  var save = parsed(write(realm))
  expect save.remove("court") is not none and read(save.json()) is not none

  forgeries: List<(Text, Text)> = [
    ("carts_sent_to", "null"),
    ("carts_sent_to", `"highcrown"`),
    ("market.fair.stage", `"quiet"`),
    ("market.fair.stage", `{"open":"highcrown"}`),
    ("fleet.1.usual_round", `["highcrown"]`),
    ("fleet.0.usual_round", `["highcrown","silkmere","ewesdale","hoard"]`),
    ("fleet.0.usual_round", `["highcrown","silkmere","ewesdale","highcrown"]`),
    ("fleet.0.usual_round", `["highcrown","silkmere","ewesdale","eelmarsh","saltmarket"]`),
    ("fleet.4.usual_round", "[]"),
  ]

  for (path, value) in forgeries {
    var forged = copy save
    put(edit forged, path, value)
    expect (path, value, read(forged.json()) is none) == (path, value, true)
  }
}
