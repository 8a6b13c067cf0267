// What the GPU draws.
import random
import shading { Vec2, vec2 }
import test_tabs { BrowserTab, TestColor, becomes_true, css, wait }
import ./art/buildings
import ./art/festivities
import ./art/glitter { Spark }
import ./art/metals { Metal }
import ./art/sky { Sky }
import ./art/stalls
import ./art/wilds
import ./playing { Pointer, drag, open_game, open_saved, pixel_of, tap }
import ./realm/carts { Livery }
import ./realm/fairs { Fair }
import ./realm/kingdom { Kingdom }
import ./realm/market { Stall }
import ./realm/places { Place }
import ./realm/players
import ./realm/roads { Road, Roads }
import ./realm/setups { verdicts_of, with_verdicts }
import ./realm/verdicts { Verdicts }

// `playing.open_game` says why these tests set a time limit.
with test_tabs

pub fn look(tab: BrowserTab) {
  tab.set_gpu_drawing(true)
  wait(500ms)
  tab.set_gpu_drawing(false)
}

// The color that's drawn at a point of the map.
pub fn color_on(tab: BrowserTab, at: Vec2) -> TestColor {
  pixel = pixel_of(tab, at).to_f64()
  tab.color_at(css("canvas"), pixel.x, pixel.y)
}

// The colors at evenly spaced points from one point of the map to another.
fn colors_along(tab: BrowserTab, from: Vec2, to: Vec2) -> List<TestColor> {
  List.filled_by(16, k => color_on(tab, from.mix(to, F32(k) / 15)))
}

pub fn is_blue(color: TestColor) -> Bool { color.b > color.r + 40 and color.b >= color.g }

pub fn is_green(color: TestColor) -> Bool { color.g > color.r + 15 and color.g > color.b + 15 }

fn is_pale(color: TestColor) -> Bool { min(color.r, min(color.g, color.b)) > 175 }

fn is_gray(color: TestColor) -> Bool {
  (Int(color.r) - color.g).abs() < 14 and (Int(color.b) - color.g).abs() < 22
}

fn is_brown(color: TestColor) -> Bool { color.r > color.g + 10 and color.g > color.b + 10 }

fn is_red(color: TestColor) -> Bool { color.r > color.g + 80 and color.r > color.b + 80 }

fn is_gold(color: TestColor) -> Bool { color.r > color.g and color.g > color.b + 80 }

fn is_copper(color: TestColor) -> Bool {
  color.r > 200 and color.r > color.g + 80 and color.g > color.b + 25
}

fn is_royal(color: TestColor) -> Bool { color.b > color.r + 50 and color.r > color.g + 30 }

test "the island is green, with a lake in it and the sea around it" {
  set_time_limit(12m)
  tab = open_game()
  look(tab)
  expect is_blue(color_on(tab, vec2(4, 4))) and is_blue(color_on(tab, vec2(136, 61)))
  expect is_green(color_on(tab, vec2(86, 48)))
}

test "a road is drawn between places that have one, and ends in a square" {
  set_time_limit(12m)
  tab = open_game()
  look(tab)

  // Sparks and walkers cover some of a road.
  expect Road(:hoard, :highcrown).points[9..13].count(at => is_brown(color_on(tab, at))) >= 2
  expect Road(:highcrown, :silkmere).points[9..13].count(at => is_brown(color_on(tab, at))) == 0
  expect is_brown(color_on(tab, Place.saltmarket.at() + vec2(10, 2)))
}

test "trees stand in the woods, and there's snow on the mountains" {
  set_time_limit(12m)
  tab = open_game()
  look(tab)
  autumn_oak = wilds.scenery(Kingdom.opening(1).roads)
      .first_where(tree => tree.kind == :oak and tree.quirk > 0.9)
    else panic("no oak has turned")
  expect is_brown(color_on(tab, autumn_oak.at - vec2(0, autumn_oak.size * 1.1)))
  expect is_pale(color_on(tab, vec2(101, 7)))
}

test "a town has houses, stalls and a stack of each metal" {
  set_time_limit(12m)
  tab = open_game()
  wait(2s)  // The first cart passes in front of the hoard's stacks.
  look(tab)
  house = buildings.of_town(:saltmarket, 1, Roads())[0]
  expect is_blue(color_on(tab, house.at - vec2(0, house.size)))  // Saltmarket's roofs are blue.
  awning = Stall { town: :saltmarket, slot: 1, till: 0 }.at() - vec2(0, 3.9)
  stripes = colors_along(tab, awning - vec2(2, 0), awning + vec2(2, 0))
  expect stripes.count(is_pale) >= 3 and stripes.count(is_blue) >= 3

  [copper, bronze, cobalt, silver, gold] = List.filled_by(
    5,
    coin => color_on(tab, stalls.stack_at(:hoard, coin) - vec2(0, 2)),
  ) else panic("there are five metals")
  expect copper.r > copper.g + 60 and bronze.g > bronze.r + 60 and cobalt.b > cobalt.g + 60
  expect is_gray(silver) and gold.g > gold.b + 80
}

// How much gray there is where a town's queues would stand.
fn grayness(tab: BrowserTab, town: Place) -> Int {
  [0, 1, 2].sum(slot => {
    front = Stall { town, slot, till: 0 }.queue_spot(0)
    colors_along(tab, front - vec2(0, 1), front + vec2(0, 4)).count(is_gray)
  })
}

test "gray queues stand in a town that has no change, and not in one that has" {
  set_time_limit(12m)
  tab = open_game()
  look(tab)
  expect tab.texts(css(".sign", showing: "Silkmere")) == ["Silkmere 6 waiting"]
  expect grayness(tab, :silkmere) >= 6 * 2 and grayness(tab, :barleywick) < 4
}

test "the road by which pennies leave Highcrown glitters with copper" {
  set_time_limit(12m)
  tab = open_game()
  look(tab)
  way = Road(:highcrown, :eelmarsh).way_from(:highcrown)
  expect way[2..12].any(
    point => colors_along(tab, point - vec2(1.6, 0), point + vec2(1.6, 0)).any(is_copper)
  )
}

// Whether this is a metal's own color, give or take a highlight.
fn is_metal(color: TestColor, metal: Metal) -> Bool {
  [(color.r, 16), (color.g, 8), (color.b, 0)].all(
    ((drawn, shift)) => -10 <= drawn - Int((metal.color >> shift) & 0xff) <= 35
  )
}

// How many of these sparks are drawn in this metal. Their middles are white, so it looks beside
// them.
fn count_shining(tab: BrowserTab, sparks: [Spark], metal: Metal) -> Int {
  sparks.count(spark => {
    [vec2(1, 0), vec2(-1, 0), vec2(0, 1), vec2(0, -1)].any(
      arm => is_metal(color_on(tab, spark.at + arm * spark.radius * 0.25), metal)
    )
  })
}

test "the roads glitter in all five metals, each where its coins are drifting" {
  set_time_limit(12m)
  tab = open_game(is_paused: true)
  look(tab)
  opening = Kingdom.opening(1)
  sparks = glitter.on_roads(opening.roads, opening.drift, Sky(opening.time, 1))
  for coin, metal in Metal.all {
    large = sparks.filter(spark => spark.color == metals.tint(coin) and spark.radius > 1)

    // Walkers and other sparks cover some.
    expect not large.is_empty() and count_shining(tab, large, metal) * 3 >= large.size
  }
}

test "a fair has a maypole once it's announced, and fireworks once it's open" {
  set_time_limit(12m)
  tab = open_game(is_paused: true)
  tab.click("Fast")
  wait(18s)
  tab.click("Pause")
  host = places.towns.first_where(
    town => tab.has_text(css(".advice"), "{town.title} is getting ready")
  ) else panic("no fair has been announced")
  look(tab)
  for town in places.towns {
    pole = colors_along(tab, town.at() + vec2(0, 7), town.at() + vec2(0, 2))
    expect (pole.count(is_red) >= 5 and pole.count(is_pale) >= 3) == (town == host)
  }

  // These are the fireworks that there will be, nine seconds from now at three times the speed.
  var fair = Fair(), network = Roads(), rng = random.new(1)
  network.build(Road(:hoard, host), 999)
  for _ in 0..2 { fair.step(fair.seconds, network, Verdicts(), edit rng) }
  sparks = festivities.fireworks(fair, Sky(Kingdom.opening(1).time + (18 + 9) * 3, 1))
  expect Metal.all.sum(metal => count_shining(tab, sparks, metal)) < 10
  tab.click("Fast")
  wait(9s)
  tab.click("Pause")
  look(tab)
  expect Metal.all.sum(metal => count_shining(tab, sparks, metal)) > 40
}

// The towns that are drawn with a banner.
fn bannered(tab: BrowserTab) -> List<Place> {
  look(tab)
  places.towns.filter(town => {
    hoist = festivities.banner(town).at - vec2(0, 10.5)
    colors_along(tab, hoist, hoist + vec2(6, 0)).count(is_royal) >= 4
  })
}

test "a chartered town flies a banner and its card says so, unlike one that was rebuked" {
  set_time_limit(12m)
  chartered: List<Place> = [:highcrown, :saltmarket, :eelmarsh]
  tab = open_saved(with_verdicts(Kingdom.opening(1), verdicts_of(chartered, rebukes: 1)))
  expect bannered(tab) == chartered
  for place in Place.all {
    tab.press_in(place.title, "enter")
    expect tab.is_visible("Holds a royal charter") == chartered.has(place)
  }
}

test "a game that has been won shows seven banners" {
  set_time_limit(12m)

  // It's put in the opening's daylight, since the night would dim them.
  tab = open_saved(with_verdicts(Kingdom.opening(1), players.played_out(1, true).court.verdicts))
  expect 7 * 4 <= tab.count(css(".ending td")) <= 9 * 4
  tab.click("Play on")
  expect bannered(tab) == places.towns and tab.has_text(css(".tidings"), "You have won")
}

test "the dragon's coins are seen in the air, until they land" {
  set_time_limit(12m)
  tab = open_game()
  tab.click("Wake the dragon")
  tap(tab, :silkmere)
  expect becomes_true(10s, () => tab.has_text(css(".dragon"), "Changing coins"))
  wait(500ms)
  look(tab)
  expect bronze_above(tab, :silkmere) >= 3
  wait(2s)
  look(tab)
  expect bronze_above(tab, :silkmere) == 0
}

// How much bronze there is in the air above a town's stalls.
fn bronze_above(tab: BrowserTab, town: Place) -> Int {
  [6, 8, 10, 12, 14, 16].sum(height => {
    middle = town.at() - vec2(0, F32(height))
    colors_along(tab, middle - vec2(6, 0), middle + vec2(6, 0))
      .count(color => color.g > color.r + 60 and color.b > color.r + 40)
  })
}

test "the dragon sleeps on a heap of gold" {
  set_time_limit(12m)
  tab = open_game()
  look(tab)
  expect is_red(color_on(tab, Place.hoard.at() - vec2(0, 4.6)))
  expect is_gold(color_on(tab, Place.hoard.at() + vec2(-2, 2)))
}

test "at night the meadows are dark, and the squares are lit" {
  set_time_limit(12m)
  tab = open_game()
  wait(115s)
  look(tab)
  expect color_on(tab, vec2(86, 48)).g < 100
  expect color_on(tab, Place.saltmarket.at() + vec2(3.3, 6)).r > 170
}

test "a drag between places shows a dotted line, and leaves a road along it" {
  set_time_limit(12m)
  tab = open_game()
  bend = vec2(78, 44)
  line = Road(:hoard, :silkmere, [bend]).points
  Pointer.mouse.hold(
    tab,
    [Place.hoard.at(), bend, Place.silkmere.at()].map(at => pixel_of(tab, at)),
  )
  look(tab)
  expect is_pale(color_on(tab, line[10]))

  Pointer.mouse.let_go(tab)
  look(tab)
  expect line[9..14].all(at => is_brown(color_on(tab, at)))

  drag(tab, [:hoard, :ewesdale])
  expect tab.has_text(css(".toast"), "more leagues of paving")
}

test "a round is drawn or tapped out, and the cart drives it" {
  set_time_limit(12m)
  tab = open_game()
  tab.click("Azure cart")
  drag(tab, [:hoard, :highcrown, :eelmarsh])
  expect tab.texts(css(".round")) == ["Highcrown", "Highcrown → Eelmarsh"]

  tab.click("Azure cart")
  tap(tab, :highcrown)
  tab.press_in("Silkmere", "enter")
  tab.press("escape")
  expect tab.texts(css(".round")) == ["Highcrown", "Eelmarsh → Silkmere"]
  expect tab.is_visible("No way to Silkmere")

  wait(11s)  // It has 97 leagues to go.
  look(tab)
  side = Livery.azure.parking_spot(:eelmarsh) - vec2(0, 1.9)
  expect colors_along(tab, side - vec2(3.5, 0), side + vec2(3.5, 0)).count(is_blue) >= 6
}

test "the dragon flies to the town that's tapped" {
  set_time_limit(12m)
  tab = open_game()
  tab.click("Wake the dragon")
  tap(tab, :silkmere)
  expect tab.is_visible("Flying to Silkmere") and tab.is_disabled("Wake the dragon")
  wait(5500ms)
  look(tab)
  body = Place.silkmere.at() - vec2(0, 9.6)
  expect colors_along(tab, body - vec2(3, 0), body + vec2(3, 0)).count(is_red) >= 8
}
