import random
import shading { Vec2, vec2 }
import test_tabs { BrowserTab, TestColor, becomes_true, css, open_tab, wait }
import ./art/buildings
import ./art/festivities
import ./art/glitter { Spark }
import ./art/metals { Metal }
import ./art/sky { Sky }
import ./art/stalls
import ./art/wilds
import ./playing { Pointer, drag, load, open_game, open_saved, pixel_of, sign_of, tap }
import ./realm/carts { Livery }
import ./realm/fairs { Fair }
import ./realm/kingdom { Kingdom }
import ./realm/market { Stall }
import ./realm/places { Place }
import ./realm/players
import ./realm/roads { Road, Roads }
import ./realm/setups { verdicts_of, with_verdicts }
import ./realm/verdicts { Verdicts }

with test_tabs

fn look(tab: BrowserTab) {
  tab.set_gpu_drawing(true)
  wait(500ms)
  tab.set_gpu_drawing(false)
}

// The color that's drawn at a point of the map.
fn color_on(tab: BrowserTab, at: Vec2) -> TestColor {
  pixel = pixel_of(tab, at).to_f64()
  tab.color_at(css("canvas"), pixel.x, pixel.y)
}

fn is_blue(color: TestColor) -> Bool { color.b > color.r + 40 and color.b >= color.g }

fn is_green(color: TestColor) -> Bool { color.g > color.r + 15 and color.g > color.b + 15 }

test "a browser with no GPU is told so" {
  expect open_tab("/").is_visible("This page needs a browser with WebGPU.")
}

test "the island is green, with a lake in it and the sea around it" {
  set_time_limit(12m)
  tab = open_game()
  look(tab)
  expect is_blue(color_on(tab, vec2(4, 4))) and is_blue(color_on(tab, vec2(136, 61)))
  expect is_green(color_on(tab, vec2(86, 48)))
}

fn is_pale(color: TestColor) -> Bool { min(color.r, min(color.g, color.b)) > 175 }

fn is_gray(color: TestColor) -> Bool {
  (Int(color.r) - color.g).abs() < 14 and (Int(color.b) - color.g).abs() < 22
}

fn is_brown(color: TestColor) -> Bool { color.r > color.g + 10 and color.g > color.b + 10 }

test "a road is drawn between places that have one, and ends in a square" {
  set_time_limit(12m)
  tab = open_game()
  look(tab)

  // Sparks and walkers cover some of a road.
  expect Road(:hoard, :highcrown).points[9..13].count(at => is_brown(color_on(tab, at))) >= 2
  expect Road(:highcrown, :silkmere).points[9..13].count(at => is_brown(color_on(tab, at))) == 0
  expect is_brown(color_on(tab, Place.saltmarket.at() + vec2(10, 2)))
}

test "trees stand in the woods, and there's snow on the mountains" {
  set_time_limit(12m)
  tab = open_game()
  look(tab)
  autumn_oak = wilds.scenery(Kingdom.opening(1).roads)
      .first_where(tree => tree.kind == :oak and tree.quirk > 0.9)
    else panic("no oak has turned")
  expect is_brown(color_on(tab, autumn_oak.at - vec2(0, autumn_oak.size * 1.1)))
  expect is_pale(color_on(tab, vec2(101, 7)))
}

test "a town has houses, stalls and a stack of each metal" {
  set_time_limit(12m)
  tab = open_game()
  wait(2s)  // The first cart passes in front of the hoard's stacks.
  look(tab)
  house = buildings.of_town(:saltmarket, 1, Roads())[0]
  expect is_blue(color_on(tab, house.at - vec2(0, house.size)))  // Saltmarket's roofs are blue.
  awning = Stall { town: :saltmarket, slot: 1, till: 0 }.at() - vec2(0, 3.9)
  stripes = colors_along(tab, awning - vec2(2, 0), awning + vec2(2, 0))
  expect stripes.count(is_pale) >= 3 and stripes.count(is_blue) >= 3

  [copper, bronze, cobalt, silver, gold] = List.filled_by(
    5,
    coin => color_on(tab, stalls.stack_at(:hoard, coin) - vec2(0, 2)),
  ) else panic("there are five metals")
  expect copper.r > copper.g + 60 and bronze.g > bronze.r + 60 and cobalt.b > cobalt.g + 60
  expect is_gray(silver) and gold.g > gold.b + 80
}

// The colors at evenly spaced points from one point of the map to another.
fn colors_along(tab: BrowserTab, from: Vec2, to: Vec2) -> List<TestColor> {
  List.filled_by(16, k => color_on(tab, from.mix(to, F32(k) / 15)))
}

// How much gray there is where a town's queues would stand.
fn grayness(tab: BrowserTab, town: Place) -> Int {
  [0, 1, 2].sum(slot => {
    front = Stall { town, slot, till: 0 }.queue_spot(0)
    colors_along(tab, front - vec2(0, 1), front + vec2(0, 4)).count(is_gray)
  })
}

test "gray queues stand in a town that has no change, and not in one that has" {
  set_time_limit(12m)
  tab = open_game()
  look(tab)
  expect tab.texts(css(".sign", showing: "Silkmere")) == ["Silkmere 6 waiting"]
  expect grayness(tab, :silkmere) >= 6 * 2 and grayness(tab, :barleywick) < 4
}

fn is_copper(color: TestColor) -> Bool {
  color.r > 200 and color.r > color.g + 80 and color.g > color.b + 25
}

test "the road by which pennies leave Highcrown glitters with copper" {
  set_time_limit(12m)
  tab = open_game()
  look(tab)
  way = Road(:highcrown, :eelmarsh).way_from(:highcrown)
  expect way[2..12].any(
    point => colors_along(tab, point - vec2(1.6, 0), point + vec2(1.6, 0)).any(is_copper)
  )
}

// Whether this is a metal's own color, give or take a highlight.
fn is_metal(color: TestColor, metal: Metal) -> Bool {
  [(color.r, 16), (color.g, 8), (color.b, 0)].all(
    ((drawn, shift)) => -10 <= drawn - Int((metal.color >> shift) & 0xff) <= 35
  )
}

// How many of these sparks are drawn in this metal. Their middles are white, so it looks beside
// them.
fn count_shining(tab: BrowserTab, sparks: [Spark], metal: Metal) -> Int {
  sparks.count(spark => {
    [vec2(1, 0), vec2(-1, 0), vec2(0, 1), vec2(0, -1)].any(
      arm => is_metal(color_on(tab, spark.at + arm * spark.radius * 0.25), metal)
    )
  })
}

test "the roads glitter in all five metals, each where its coins are drifting" {
  set_time_limit(12m)
  tab = open_game(is_paused: true)
  look(tab)
  opening = Kingdom.opening(1)
  sparks = glitter.on_roads(opening.roads, opening.drift, Sky(opening.time, 1))
  for coin, metal in Metal.all {
    large = sparks.filter(spark => spark.color == metals.tint(coin) and spark.radius > 1)

    // Walkers and other sparks cover some.
    expect not large.is_empty() and count_shining(tab, large, metal) * 3 >= large.size
  }
}

test "a fair has a maypole once it's announced, and fireworks once it's open" {
  set_time_limit(12m)
  tab = open_game(is_paused: true)
  tab.click("Fast")
  wait(18s)
  tab.click("Pause")
  host = places.towns.first_where(
    town => tab.has_text(css(".advice"), "{town.title} is getting ready")
  ) else panic("no fair has been announced")
  look(tab)
  for town in places.towns {
    pole = colors_along(tab, town.at() + vec2(0, 7), town.at() + vec2(0, 2))
    expect (pole.count(is_red) >= 5 and pole.count(is_pale) >= 3) == (town == host)
  }

  // These are the fireworks that there will be, nine seconds from now at three times the speed.
  var fair = Fair(), network = Roads(), rng = random.new(1)
  network.build(Road(:hoard, host), 999)
  for _ in 0..2 { fair.step(fair.seconds, network, Verdicts(), edit rng) }
  sparks = festivities.fireworks(fair, Sky(Kingdom.opening(1).time + (18 + 9) * 3, 1))
  expect Metal.all.sum(metal => count_shining(tab, sparks, metal)) < 10
  tab.click("Fast")
  wait(9s)
  tab.click("Pause")
  look(tab)
  expect Metal.all.sum(metal => count_shining(tab, sparks, metal)) > 40
}

fn is_royal(color: TestColor) -> Bool { color.b > color.r + 50 and color.r > color.g + 30 }

// The towns that are drawn with a banner.
fn bannered(tab: BrowserTab) -> List<Place> {
  look(tab)
  places.towns.filter(town => {
    hoist = festivities.banner(town).at - vec2(0, 10.5)
    colors_along(tab, hoist, hoist + vec2(6, 0)).count(is_royal) >= 4
  })
}

test "a chartered town flies a banner and its card says so, unlike one that was rebuked" {
  set_time_limit(12m)
  chartered: List<Place> = [:highcrown, :saltmarket, :eelmarsh]
  tab = open_saved(with_verdicts(Kingdom.opening(1), verdicts_of(chartered, rebukes: 1)))
  expect bannered(tab) == chartered
  for place in Place.all {
    tab.press_in(place.title, "enter")
    expect tab.is_visible("Holds a royal charter") == chartered.has(place)
  }
}

test "a game that has been won shows seven banners" {
  set_time_limit(12m)

  // It's put in the opening's daylight, since the night would dim them.
  tab = open_saved(with_verdicts(Kingdom.opening(1), players.played_out(1, true).court.verdicts))
  expect 7 * 4 <= tab.count(css(".ending td")) <= 9 * 4
  tab.click("Play on")
  expect bannered(tab) == places.towns and tab.has_text(css(".tidings"), "You have won")
}

test "the dragon's coins are seen in the air, until they land" {
  set_time_limit(12m)
  tab = open_game()
  tab.click("Wake the dragon")
  tap(tab, :silkmere)
  expect becomes_true(10s, () => tab.has_text(css(".dragon"), "Changing coins"))
  wait(500ms)
  look(tab)
  expect bronze_above(tab, :silkmere) >= 3
  wait(2s)
  look(tab)
  expect bronze_above(tab, :silkmere) == 0
}

// How much bronze there is in the air above a town's stalls.
fn bronze_above(tab: BrowserTab, town: Place) -> Int {
  [6, 8, 10, 12, 14, 16].sum(height => {
    middle = town.at() - vec2(0, F32(height))
    colors_along(tab, middle - vec2(6, 0), middle + vec2(6, 0))
      .count(color => color.g > color.r + 60 and color.b > color.r + 40)
  })
}

fn is_red(color: TestColor) -> Bool { color.r > color.g + 80 and color.r > color.b + 80 }

fn is_gold(color: TestColor) -> Bool { color.r > color.g and color.g > color.b + 80 }

test "the dragon sleeps on a heap of gold" {
  set_time_limit(12m)
  tab = open_game()
  look(tab)
  expect is_red(color_on(tab, Place.hoard.at() - vec2(0, 4.6)))
  expect is_gold(color_on(tab, Place.hoard.at() + vec2(-2, 2)))
}

test "at night the meadows are dark, and the squares are lit" {
  set_time_limit(12m)
  tab = open_game()
  wait(115s)
  look(tab)
  expect color_on(tab, vec2(86, 48)).g < 100
  expect color_on(tab, Place.saltmarket.at() + vec2(3.3, 6)).r > 170
}

test "a drag between places shows a dotted line, and leaves a road along it" {
  set_time_limit(12m)
  tab = open_game()
  bend = vec2(78, 44)
  line = Road(:hoard, :silkmere, [bend]).points
  Pointer.mouse.hold(
    tab,
    [Place.hoard.at(), bend, Place.silkmere.at()].map(at => pixel_of(tab, at)),
  )
  look(tab)
  expect is_pale(color_on(tab, line[10]))

  Pointer.mouse.let_go(tab)
  look(tab)
  expect line[9..14].all(at => is_brown(color_on(tab, at)))

  drag(tab, [:hoard, :ewesdale])
  expect tab.has_text(css(".toast"), "more leagues of paving")
}

test "the wheel zooms in, until the sea is out of sight" {
  set_time_limit(12m)
  tab = open_game()
  for _ in 0..6 { tab.scroll_by(css("canvas"), 0, -100) }
  look(tab)
  expect not is_blue(tab.color_at(css("canvas"), 20, 20))
}

// How many pixels there are between two signs, which shows how far the map is zoomed.
fn span(tab: BrowserTab) -> F32 {
  (sign_of(tab, :highcrown).middle - sign_of(tab, :hoard).middle).length()
}

test "a drag on the land pans the map, as far as its edge" {
  set_time_limit(12m)
  tab = open_game(is_paused: true)
  for _ in 0..6 { tab.scroll_by(css("canvas"), 0, -100) }
  (before, zoomed) = (sign_of(tab, :highcrown).middle, span(tab))
  Pointer.mouse.stroke(tab, [vec2(300, 120), vec2(380, 70)])
  expect (sign_of(tab, :highcrown).middle - before - vec2(80, -50)).length() < 1
  expect (span(tab) - zoomed).abs() < 1

  // With the button up, the map stays where it is.
  Pointer.mouse.move_to(tab, vec2(300, 120))
  expect (sign_of(tab, :highcrown).middle - before - vec2(80, -50)).length() < 1

  // These drags start between towns. Highcrown is 100 leagues from the western edge, and 40 from
  // the Hoard.
  for _ in 0..4 { Pointer.mouse.stroke(tab, [vec2(10, 260), vec2(1000, 260)]) }

  expect (sign_of(tab, :highcrown).middle.x - zoomed * 100 / 40.05).abs() < 3
}

test "a pinch zooms in and out, and draws no road even if it starts and ends on towns" {
  set_time_limit(12m)
  tab = open_game(is_paused: true)
  whole = span(tab)
  (hoard, silkmere) = (pixel_of(tab, Place.hoard.at()), pixel_of(tab, Place.silkmere.at()))

  // The second finger goes where the first one's move to Silkmere doubles the gap between them.
  Pointer.finger.hold(tab, [hoard])
  Pointer.second_finger.hold(tab, [hoard * 2 - silkmere])
  Pointer.finger.move_to(tab, silkmere)
  expect (span(tab) - 2 * whole).abs() < 2
  Pointer.second_finger.let_go(tab)
  Pointer.finger.let_go(tab)
  expect tab.is_visible("78 leagues of paving") and tab.count(css(".toast, .place-card")) == 0

  Pointer.finger.hold(tab, [vec2(200, 300)])
  Pointer.second_finger.hold(tab, [vec2(800, 300), vec2(300, 300)])
  expect (span(tab) - whole).abs() < 1
}

test "one finger draws a road, unless it's interrupted" {
  set_time_limit(12m)
  tab = open_game(is_paused: true)
  (hoard, silkmere) = (pixel_of(tab, Place.hoard.at()), pixel_of(tab, Place.silkmere.at()))
  for is_interrupted in [true, false] {
    Pointer.finger.hold(tab, [hoard, silkmere])
    if is_interrupted { tab.cancel_touch() } else { Pointer.finger.let_go(tab) }
    expect tab.is_visible("78 leagues of paving") == is_interrupted
  }
}

test "a round is drawn or tapped out, and the cart drives it" {
  set_time_limit(12m)
  tab = open_game()
  tab.click("Azure cart")
  drag(tab, [:hoard, :highcrown, :eelmarsh])
  expect tab.texts(css(".round")) == ["Highcrown", "Highcrown → Eelmarsh"]

  tab.click("Azure cart")
  tap(tab, :highcrown)
  tab.press_in("Silkmere", "enter")
  tab.press("escape")
  expect tab.texts(css(".round")) == ["Highcrown", "Eelmarsh → Silkmere"]
  expect tab.is_visible("No way to Silkmere")

  wait(11s)  // It has 97 leagues to go.
  look(tab)
  side = Livery.azure.parking_spot(:eelmarsh) - vec2(0, 1.9)
  expect colors_along(tab, side - vec2(3.5, 0), side + vec2(3.5, 0)).count(is_blue) >= 6
}

test "the dragon flies to the town that's tapped" {
  set_time_limit(12m)
  tab = open_game()
  tab.click("Wake the dragon")
  tap(tab, :silkmere)
  expect tab.is_visible("Flying to Silkmere") and tab.is_disabled("Wake the dragon")
  wait(5500ms)
  look(tab)
  body = Place.silkmere.at() - vec2(0, 9.6)
  expect colors_along(tab, body - vec2(3, 0), body + vec2(3, 0)).count(is_red) >= 8
}

test "roads use up paving, trade earns a rank, and a pause stops it" {
  set_time_limit(12m)
  tab = open_game()
  expect tab.is_visible("78 leagues of paving") and tab.is_visible("Pennycounter")
  drag(tab, [:hoard, :silkmere])
  expect tab.is_visible("22 leagues of paving")
  expect tab.has_text(css(".advice"), "No cart calls at Silkmere")

  tab.click("Fast")
  expect becomes_true(60s, () => tab.is_visible("Moneychanger"))
  expect tab.is_visible("132 leagues of paving") and tab.is_visible("Violet cart")

  tab.click("Pause")
  standing = tab.texts(css(".standing"))
  wait(5s)
  expect tab.texts(css(".standing")) == standing
}

test "a place's card counts its coins, and can take up its roads" {
  set_time_limit(12m)
  tab = open_game()
  tap(tab, :hoard)
  expect tab.texts(css(".holding span"))
    == ["260 pennies", "186 bits", "226 groats", "189 marks", "143 crowns"]
  expect tab.is_visible("23,048 pence")
  tab.click("Take up the road to Highcrown")
  expect tab.is_visible("118 leagues of paving") and tab.is_visible("Cut off from the Hoard")
}

// What a sum such as "1×30 + 2×1" comes to.
fn total_of(sum: Str) -> Int {
  if sum == "none" { return 0 }
  sum.split_text(" + ").list().sum(term => {
    (count, some(worth)) = term.cut_text("×") else panic("a term has a count and a worth")
    (count.to_int() else panic("no count")) * (worth.to_int() else panic("no worth"))
  })
}

test "on each receipt of a town's card, the payment minus its change is the price" {
  set_time_limit(12m)
  tab = open_game()
  wait(10s)
  tab.click("Pause")
  tap(tab, :highcrown)
  receipts = tab.texts(css(".receipt"))
  expect receipts.size == 3 and receipts.any(receipt => not receipt.ends_with("change none"))
  for receipt in receipts {
    (price, some(sums)) = receipt.cut_text(": paid ") else panic("nothing was paid")
    (paid, some(change)) = sums.cut_text(", change ") else panic("there's no word of change")
    expect price.cut(' ').0.to_int() == total_of(paid) - total_of(change)
  }
}

test "a tap that slips a little doesn't replace a cart's whole round" {
  set_time_limit(12m)
  tab = open_game(is_paused: true)
  tab.click("Crimson cart")
  middle = Place.eelmarsh.at()
  Pointer.mouse.stroke(tab, [pixel_of(tab, middle), pixel_of(tab, middle + vec2(3, 0))])
  expect tab.texts(css(".round"))[0] == "Highcrown → Eelmarsh"
}

test "dragging the dragon to a town sends it there, and spends no paving" {
  set_time_limit(12m)
  tab = open_game(is_paused: true)
  tab.click("Wake the dragon")
  drag(tab, [:hoard, :silkmere])
  expect tab.is_visible("78 leagues of paving") and tab.is_visible("Flying to Silkmere")
}

test "a right click on a town gives no order" {
  set_time_limit(12m)
  tab = open_game(is_paused: true)
  tab.click("Crimson cart")
  Pointer.mouse.move_to(tab, pixel_of(tab, Place.highcrown.at()))
  tab.right_click(css("canvas"))
  expect tab.texts(css(".round"))[0] == "Highcrown"
}

// What the player's orders have come to.
data Orders {
  paving: Text = "78 leagues of paving",
  round: Text = "Highcrown",
  dragon: Text = "Flies change to any town",
  cards: Int = 0,
}

fn orders_in(tab: BrowserTab) -> Orders {
  Orders {
    paving: tab.texts(css(".paving"))[0],
    round: tab.texts(css(".round"))[0],
    dragon: tab.texts(css(".dragon span"))[0],
    cards: tab.count(css(".place-card")),
  }
}

type Held = nothing | cart | dragon

// Each is on or to Silkmere, except a stray drag, which runs from the Hoard to open land.
type Gesture = tap | slip | drag | stray | right_click

table meaning(held: Held, gesture: Gesture) -> Orders {
  _        | :stray or :right_click => Orders {}
  :nothing | :tap or :slip          => Orders { cards: 1 }
  :nothing | :drag                  => Orders { paving: "22 leagues of paving" }
  :cart    | :tap or :slip          => Orders { round: "Highcrown → Silkmere" }
  :cart    | :drag                  => Orders { round: "Silkmere" }
  :dragon  | _                      => Orders { dragon: "Flying to Silkmere" }
}

fn perform(tab: BrowserTab, gesture: Gesture) {
  (hoard, town) = (pixel_of(tab, Place.hoard.at()), pixel_of(tab, Place.silkmere.at()))
  match gesture {
    :tap => tap(tab, :silkmere)
    :slip => Pointer.mouse.stroke(tab, [town, pixel_of(tab, Place.silkmere.at() + vec2(3, 0))])
    :drag => drag(tab, [:hoard, :silkmere])
    :stray => Pointer.mouse.stroke(tab, [hoard, pixel_of(tab, vec2(78, 44))])
    :right_click => {
      Pointer.mouse.move_to(tab, town)
      tab.right_click(css("canvas"))
    }
  }
}

test "with each tool, each gesture gives its own order and no other" {
  set_time_limit(12m)
  (tab, opening) = (open_game(is_paused: true), Kingdom.opening(1))
  for held in Held.all {
    for gesture in Gesture.all {
      if held == :cart { tab.click("Crimson cart") }
      if held == :dragon { tab.click("Wake the dragon") }
      perform(tab, gesture)
      expect (held, gesture, orders_in(tab)) == (held, gesture, meaning(held, gesture))
      load(tab, opening)  // A new tab would take much longer.
    }
  }
}

// Opens a place's card, and its menu of the roads that could be built from there.
fn open_road_menu(tab: BrowserTab, place: Place) {
  tab.press_in(place.title, "enter")
  tab.press_in("Build a road", "enter")
}

test "a road can be built with the keyboard alone" {
  set_time_limit(12m)
  tab = open_game(is_paused: true)
  open_road_menu(tab, :hoard)
  tab.press("enter")
  expect tab.is_visible("22 leagues of paving") and tab.is_visible("Take up the road to Silkmere")
}

test "from each place, the keyboard can ask for every road that isn't there yet, at its cost" {
  set_time_limit(12m)
  tab = open_game(is_paused: true)
  opening = Kingdom.opening(1).roads
  for from in Place.all {
    ends = Place.all.filter(to => to != from and not opening.neighbors(from).has(to))
    for position, to in ends {
      leagues = Road(from, to).leagues
      open_road_menu(tab, from)
      expect tab.count(css("[role=menuitem]")) == ends.size
      expect tab.texts(css("[role=menuitem]"))[position] == "{to.title}, {leagues} leagues"
      for _ in 0..position { tab.press("down") }
      tab.press("enter")
      if leagues <= 78 {
        expect tab.is_visible("{78 - leagues} leagues of paving")
        tab.press_in("Take up the road to {to.title}", "enter")
      }

      expect tab.is_visible("78 leagues of paving")
    }
  }
}

test "keys zoom and pan the map" {
  set_time_limit(12m)
  tab = open_game(is_paused: true)
  whole = span(tab)
  tab.focus(css("canvas"))
  for _ in 0..2 { tab.press("+") }
  expect span(tab) > whole * 1.5

  // An arrow moves by a tenth of the canvas.
  before = sign_of(tab, :highcrown).middle
  tab.press("left")
  expect (sign_of(tab, :highcrown).middle - before - vec2(110, 0)).length() < 1
  tab.press("0")
  expect (span(tab) - whole).abs() < 1
}

test "the game waits while the GPU is away, and is drawn again once it's back" {
  set_time_limit(12m)
  tab = open_game()
  drag(tab, [:hoard, :silkmere])
  tab.lose_gpu(missing_for: 10s)
  wait(1s)
  standing = tab.texts(css(".standing"))
  wait(8s)
  expect tab.texts(css(".standing")) == standing and tab.count(css(".alert")) == 1

  wait(10s)
  look(tab)
  expect tab.texts(css(".standing")) != standing and tab.count(css(".alert")) == 0
  expect tab.is_visible("22 leagues of paving") and is_green(color_on(tab, vec2(86, 48)))
}
