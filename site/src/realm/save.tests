import json { Tree }
import ./places { Place }
import ./roads { Road }

// A save with queues, receipts and a fair in it, and with a cart and the dragon on their way.
fn busy() -> Text {
  var realm = Kingdom.opening(1)
  realm.build_road(Road(:hoard, :silkmere))
  for _ in 0..520 { _ = realm.step(0.1) }
  expect realm.toggle_stop(:azure, :silkmere) and realm.send_dragon(:silkmere)
  for _ in 0..10 { _ = realm.step(0.1) }
  write(realm)
}

test "a save that's cut off anywhere is refused" {
  whole = busy()
  expect read(whole) is not none and read(whole.first_bytes(whole.size - 1)) is none
  for part in 0..50 {
    expect read(whole.first_bytes(whole.size * part / 50)) is none
  }
}

fn parsed(text: Str) -> Tree { Tree.read_json(text) else panic("that isn't JSON") }

// A path names fields and positions, as in "fleet.0.round".
fn put(edit save: Tree, path: Str, value: Str) {
  expect save.put_at(path.split('.').list(), parsed(value))
}

fn add(edit save: Tree, path: Str, more: Int) {
  number = save.edit_at(path.split('.').list(), (edit found) => found.as_int() else panic("no Int"))
  put(edit save, path, "{(number else panic("no such path")) + more}")
}

test "a save with a coin too many or too few, in any kind of purse, is refused" {
  save = parsed(busy())
  for purse in [0, 1, 22, 190, 195] {
    for coin in 0..5 {
      for more in [-1, 1] {
        var forged = copy save
        add(edit forged, "market.ledger.purses.{purse}.{coin}", more)
        expect read(forged.json()) is none
      }
    }
  }
}

test "a save in which the dragon has paid a stall is refused, though no coin is missing" {
  var save = parsed(busy())
  add(edit save, "market.ledger.purses.{each(0, 191, 195)}.0", -1)
  add(edit save, "market.ledger.purses.1.0", 1)
  expect read(save.json()) is none
}

test "a save whose roads take more paving than its rank has is refused" {
  var save = parsed(write(Kingdom.opening(1)))
  var network = copy Kingdom.opening(1).roads
  for (town, is_affordable) in [(Place.silkmere, true), (Place.ewesdale, false)] {
    network.build(Road(:hoard, town), 999)
    put(edit save, "roads", json.encode(network))
    expect (read(save.json()) is not none) == is_affordable
  }
}

fn errand(doing: Str, stall: Int, price: Int) -> Text {
  `{"DOING":{"customer":22,"home":"highcrown","stall":STALL,"price":PRICE,"is_selling":false}}`
    .replace("DOING", doing)
    .replace("STALL", "{stall}")
    .replace("PRICE", "{price}")
}

test "a save that breaks any other rule is refused" {
  var save = parsed(busy())
  put(edit save, "folk.0.doing", errand("going", 0, 19))
  expect read(save.json()) is not none

  forgeries: List<(Text, Text)> = [
    ("roads.all.0.leagues", "39"),
    ("roads.all.0.to", `"ewesdale"`),
    ("roads.all.0.points", `[{"x":102,"y":27},{"x":100,"y":67}]`),
    ("market.stalls.0.town", `"hoard"`),
    ("market.stalls.0.till", "2"),
    ("market.stalls.20.queue", "[22]"),
    ("market.news", `[{"gave_up":"silkmere"}]`),
    ("market.fair.stage", `{"open":"hoard"}`),
    ("market.fair.seconds", "26"),
    ("folk.0.doing", errand("queueing", 0, 19)),
    ("folk.0.doing", errand("going", 21, 19)),
    ("folk.0.doing", errand("going", 0, 18)),
    ("folk.0.doing.going.is_selling", "true"),
    ("folk.0.doing.going.customer", "23"),
    ("folk.0.seconds", "17"),
    ("folk.0.walker.at.x", "1e30"),
    ("fleet.0.livery", `"rose"`),
    ("fleet.0.round", `["hoard"]`),
    ("fleet.0.round", `["highcrown","highcrown"]`),
    ("fleet.0.round", `["highcrown","silkmere","eelmarsh","ewesdale","saltmarket"]`),
    ("fleet.1.place", `"ewesdale"`),
    ("fleet.1.pause", "1"),
    ("fleet.4.round", `["highcrown"]`),
    ("dragon.doing", `"sleeping"`),
    ("dragon.aloft", "2"),
    ("chronicle.renown", "4000"),
    ("chronicle.tallies", "[]"),
    ("chronicle.tallies.1.lost", "-1"),
    ("chronicle.tallies.1.latest.0.errand.price", "7"),
    ("drift.carried.0.1.0", `"NaN"`),
    ("time", "-1"),
    ("rng", "[0,0,0,0]"),
  ]

  for (path, value) in forgeries {
    var forged = copy save
    put(edit forged, path, value)
    expect (path, value, read(forged.json()) is none) == (path, value, true)
  }
}

// The path to everything in a tree, except that a list only gives its first two items.
fn paths_in(tree: Tree, path: Str) -> List<Text> {
  var found = List<Text>()
  match tree {
    :list(items) => for k, item in items[..min(items.size, 2)] {
      found += ["{path}{k}"] + paths_in(item, "{path}{k}.")
    }
    :object(fields) => for k, name in fields.names {
      found += ["{path}{name}"] + paths_in(fields.values[k], "{path}{name}.")
    }
    else => {}
  }

  found
}

test "whichever part of a save is damaged, it's refused, or else it plays on within the rules" {
  set_time_limit(3m)
  damage = each("0", "-1", "72057594037927935", "9223372036854775807", "[]", `"hoard"`)
  save = parsed(busy())
  for path in paths_in(save, "") {
    var damaged = copy save
    put(edit damaged, path, damage)
    var realm = read(damaged.json()) else continue
    for _ in 0..100 { _ = realm.step(0.1) }
    expect (path, realm.is_sound()) == (path, true)
  }
}
