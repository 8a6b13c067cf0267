// Which place a tap or a drag means, and what each gesture does with each tool. A point here is in
// pixels from the map's top left corner.
import math { tau }
import random { Rng }
import shading { Vec2, direction, floor, vec2 }
import test_tabs { BrowserTab, css, wait }
import extra/gestures
import ./page/lens { Lens }
import ./playing {
  Patch, Pointer, drag, load, open_game, patches, pixel_of, saved_game, sign_of, tap,
}
import ./realm/kingdom { Kingdom }
import ./realm/places { Place, square_radii }
import ./realm/setups { before_applegarths_fair, in_the_fairs_last_second, played_until }

// `playing.open_game` says why these tests set a time limit.
with test_tabs

// `rounding` is the radius of a sign's corners.
table Device  | window: (Int, Int) | pointer: Pointer | rounding: F32 {
  desktop     | (1280, 720)        | :mouse           | 10
  phone       | (390, 800)         | :finger          | 6
  small_phone | (320, 568)         | :finger          | 6
  sideways    | (667, 375)         | :finger          | 10
}

fn Device.open(self) -> BrowserTab {
  open_game(is_paused: true, window: @window, has_touch_screen: @pointer == :finger)
}

// The place whose card a tap there opens. The card is closed again.
fn Device.card_at(self, tab: BrowserTab, point: Vec2) -> Place? {
  @pointer.stroke(tab, [point])
  shown = card_shown(tab)
  tab.press("escape")
  shown
}

fn card_shown(tab: BrowserTab) -> Place? {
  heading = try tab.texts(css(".place-card h2")).first()
  Place.all.first_where(place => heading.starts_with(place.title))
}

// Keys that show the whole island, then half of it, and then just Highcrown.
const views: List<List<Text>> = [
  ["0"],
  ["0", "+"],
  ["0", "+", "+", "ArrowDown", "ArrowDown", "ArrowDown"],
]

fn show(tab: BrowserTab, keys: [Text]) {
  tab.focus(css("canvas"))
  for key in keys { tab.press(key) }
  wait(250ms)
}

test "a tap on either end of a sign, its middle or its count opens that place's card" {
  set_time_limit(12m)
  device = each(Device.all)
  tab = device.open()
  count = patches(tab, css(".sign[aria-label=Silkmere] small"))[0]
  expect device.card_at(tab, count.middle) == :silkmere

  for number, fewest in [20, 3, 3] {
    show(tab, views[number])
    (map, signs) = (patches(tab, css("canvas"))[0], patches(tab, css(".sign")))
    var taps = 0
    for k, sign in signs {
      for point in [sign.left(3), sign.middle, sign.right(3)] {
        if not map.has(point, -1) or signs[k + 1..].any(above => above.has(point, 1)) { continue }
        expect device.card_at(tab, point) == Place.all[k]
        taps += 1
      }
    }

    expect taps >= fewest
  }
}

test "a road that's let go on the start of a town's name is built" {
  set_time_limit(12m)
  tab = Device.desktop.open()
  Pointer.mouse.stroke(tab, [pixel_of(tab, Place.hoard.at()), sign_of(tab, :silkmere).left(16)])
  expect tab.is_visible("22 leagues of paving")
}

test "the dragon flies to the town whose name is tapped, and not to the square behind it" {
  set_time_limit(12m)
  tab = Device.sideways.open()
  load(tab, played_until(Kingdom.opening(1), now => now.market.queueing_in(:saltmarket) > 0))
  tab.tap("Wake the dragon")
  Pointer.finger.stroke(tab, [sign_of(tab, :saltmarket).left(14) + vec2(0, 6)])
  expect tab.texts(css(".dragon span")) == ["Flying to Saltmarket"]
}

// What the player sees. Signs are drawn over squares, and later signs over earlier ones.
data Picture { map: Patch, signs: List<Patch>, rounding: F32, lens: Lens }

fn Device.picture(self, tab: BrowserTab, keys: [Text]) -> Picture {
  show(tab, keys)
  map = patches(tab, css("canvas"))[0]
  size = (map.half * 2).to_f64()
  var lens = Lens(size.x, size.y)
  for key in keys {
    event = KeyEvent { key, target_is_self: true }
    lens.follow(gestures.key(event, size.x, size.y) else panic("that key does nothing"))
  }

  Picture { map, signs: patches(tab, css(".sign")), rounding: @rounding, lens }
}

fn Picture.place_at(self, point: Vec2) -> Place? {
  for k, sign in reverse @signs {
    radius = min(@rounding, sign.half.y)
    beyond = ((point - sign.middle).abs() - sign.half + radius).max(vec2(0, 0))
    if beyond.length() < radius { return Place.all[k] }
  }

  Place.all.first_where(place => place.reach(@lens.to_map(F64(point.x), F64(point.y))) < 1)
}

// Any point of a sign or a square that's in view, unless it's within a pixel of an edge.
fn Picture.draw_point(self, edit rng: Rng) -> (Vec2, Place) {
  loop {
    near = Place.all[rng.below(8)]
    spread = vec2(F32(rng.float()), F32(rng.float())) * 2 - 1
    point = if rng.below(3) == 0 {
      @lens.to_pixels(near.at() + spread * square_radii)
    } else {
      @signs[Int(near)].middle + spread * @signs[Int(near)].half
    }

    place = @place_at(point) else continue
    around = [vec2(-1, -1), vec2(-1, 1), vec2(1, -1), vec2(1, 1)].map(step => point + step)
    if around.all(other => @map.has(other) and @place_at(other) == place) { return (point, place) }
  }
}

test "at any size and zoom, taps and drags on signs and squares mean the places that are seen" {
  set_time_limit(12m)
  device = each(Device.all)
  tab = device.open()
  var rng = random.new(1)
  for keys in views {
    picture = device.picture(tab, keys)
    for _ in 0..30 {
      (point, place) = picture.draw_point(edit rng)
      expect device.card_at(tab, point) == place
    }

    // A finger would slide over other places on its way, so these drags are by mouse.
    for _ in 0..8 {
      (start, from) = picture.draw_point(edit rng)
      (end, to) = picture.draw_point(edit rng)
      if from == to or (end - start).length() < 13 { continue }
      tab.click("Crimson cart")
      Pointer.mouse.stroke(tab, [start, end])
      expect saved_game(tab).carts()[0].round == [from, to].filter(place => place != :hoard)
    }
  }
}

test "a click that slips on a sign, or just off it, adds or drops that one stop" {
  set_time_limit(12m)
  tab = Device.desktop.open()
  tab.click("Crimson cart")
  tap(tab, :applegarth)
  sign = sign_of(tab, :eelmarsh)
  Pointer.mouse.stroke(tab, [sign.right(12), sign.right(3)])
  expect tab.texts(css(".round"))[0] == "Highcrown → Applegarth → Eelmarsh"
  Pointer.mouse.stroke(tab, [sign.right(2), sign.right(-8)])
  expect tab.texts(css(".round"))[0] == "Highcrown → Applegarth"
}

test "by mouse or finger, a press may slip 12 pixels off a sign and no more, even if it comes back" {
  set_time_limit(12m)
  device = each(Device.desktop, Device.sideways)
  tab = device.open()
  tab.click("Crimson cart")
  start = sign_of(tab, :saltmarket).right(3).map(floor)
  for path in [[13, 13], [13, 0], [12, 12]] {
    expect saved_game(tab).carts()[0].round == [Place.highcrown]
    device.pointer.stroke(tab, [start] + path.map(pixels => start + vec2(F32(pixels), 0)))
  }

  expect saved_game(tab).carts()[0].round == [Place.highcrown, :saltmarket]
}

fn stray_from_eelmarsh(tab: BrowserTab) {
  start = pixel_of(tab, Place.eelmarsh.at())
  Pointer.mouse.stroke(tab, [start, start + vec2(100, 0)])
}

test "a drag from a town to open land changes no round, not even one that's been sent to a fair" {
  set_time_limit(12m)
  tab = Device.desktop.open()
  tab.click("Crimson cart")
  tap(tab, :applegarth)
  stray_from_eelmarsh(tab)
  expect tab.texts(css(".round"))[0] == "Highcrown → Applegarth"
  drag(tab, [:hoard, :ewesdale])
  expect tab.texts(css(".round"))[0] == "Ewesdale"

  var realm = before_applegarths_fair()
  expect realm.send_carts_to_fair()
  load(tab, in_the_fairs_last_second(realm))
  tab.click("Crimson cart")
  stray_from_eelmarsh(tab)
  expect tab.texts(css(".round"))[0] == "Applegarth → Highcrown → Eelmarsh"
  tab.click("Play")
  wait(1500ms)
  expect tab.texts(css(".round"))[0] == "Highcrown → Eelmarsh"
}

test "one finger draws a road, unless it's interrupted" {
  set_time_limit(12m)
  tab = open_game(is_paused: true)
  (hoard, silkmere) = (pixel_of(tab, Place.hoard.at()), pixel_of(tab, Place.silkmere.at()))
  for is_interrupted in [true, false] {
    Pointer.finger.hold(tab, [hoard, silkmere])
    if is_interrupted { tab.cancel_touch() } else { Pointer.finger.let_go(tab) }
    expect tab.is_visible("78 leagues of paving") == is_interrupted
  }
}

test "a tap that slips a little doesn't replace a cart's whole round" {
  set_time_limit(12m)
  tab = open_game(is_paused: true)
  tab.click("Crimson cart")
  middle = Place.eelmarsh.at()
  Pointer.mouse.stroke(tab, [pixel_of(tab, middle), pixel_of(tab, middle + vec2(3, 0))])
  expect tab.texts(css(".round"))[0] == "Highcrown → Eelmarsh"
}

test "dragging the dragon to a town sends it there, and spends no paving" {
  set_time_limit(12m)
  tab = open_game(is_paused: true)
  tab.click("Wake the dragon")
  drag(tab, [:hoard, :silkmere])
  expect tab.is_visible("78 leagues of paving") and tab.is_visible("Flying to Silkmere")
}

test "a right click on a town gives no order" {
  set_time_limit(12m)
  tab = open_game(is_paused: true)
  tab.click("Crimson cart")
  Pointer.mouse.move_to(tab, pixel_of(tab, Place.highcrown.at()))
  tab.right_click(css("canvas"))
  expect tab.texts(css(".round"))[0] == "Highcrown"
}

// What the player's orders have come to.
data Orders {
  paving: Text = "78 leagues of paving",
  round: Text = "Highcrown",
  dragon: Text = "Flies change to any town",
  cards: Int = 0,
}

fn orders_in(tab: BrowserTab) -> Orders {
  Orders {
    paving: tab.texts(css(".paving"))[0],
    round: tab.texts(css(".round"))[0],
    dragon: tab.texts(css(".dragon span"))[0],
    cards: tab.count(css(".place-card")),
  }
}

type Held = nothing | cart | dragon

fn Held.pick_up(self, tab: BrowserTab) {
  if self == :cart { tab.click("Crimson cart") }
  if self == :dragon { tab.click("Wake the dragon") }
}

// Each is on or to Silkmere, except a stray drag, which runs from the Hoard to open land.
type Gesture = tap | wander | drag | stray | right_click

table meaning(held: Held, gesture: Gesture) -> Orders {
  _        | :stray or :right_click => Orders {}
  :nothing | :tap or :wander        => Orders { cards: 1 }
  :nothing | :drag                  => Orders { paving: "22 leagues of paving" }
  :cart    | :tap or :wander        => Orders { round: "Highcrown → Silkmere" }
  :cart    | :drag                  => Orders { round: "Silkmere" }
  :dragon  | _                      => Orders { dragon: "Flying to Silkmere" }
}

fn perform(tab: BrowserTab, gesture: Gesture) {
  (hoard, town) = (pixel_of(tab, Place.hoard.at()), pixel_of(tab, Place.silkmere.at()))
  match gesture {
    :tap => tap(tab, :silkmere)
    :wander => Pointer.mouse.stroke(tab, [town, pixel_of(tab, Place.silkmere.at() + vec2(3, 0))])
    :drag => drag(tab, [:hoard, :silkmere])
    :stray => Pointer.mouse.stroke(tab, [hoard, pixel_of(tab, vec2(78, 44))])
    :right_click => {
      Pointer.mouse.move_to(tab, town)
      tab.right_click(css("canvas"))
    }
  }
}

test "with each tool, each gesture gives its own order and no other" {
  set_time_limit(12m)
  (tab, opening) = (open_game(is_paused: true), Kingdom.opening(1))
  for held in Held.all {
    for gesture in Gesture.all {
      held.pick_up(tab)
      perform(tab, gesture)
      expect (held, gesture, orders_in(tab)) == (held, gesture, meaning(held, gesture))
      load(tab, opening)  // A new tab would take much longer.
    }
  }
}

// How a press can move without meeting a second place. A slip goes up to 12 pixels, over anything.
// A wander stays on the place's own sign and square. A stray goes out to open land, and a detour
// comes back from there.
table Wobble | is_tap: Bool {
  slip       | true
  wander     | true
  stray      | false
  detour     | false
}

// A point of open land that's over 12 pixels from `start`, and seldom much more.
fn Picture.draw_land_near(self, start: Vec2, edit rng: Rng) -> Vec2 {
  var distance: F32 = 13
  loop {
    point = start + direction(F32(rng.float()) * tau) * distance
    is_open = places.place_at(@lens.to_map(F64(point.x), F64(point.y))) is none
    if is_open and not @signs.any(sign => sign.has(point, 1)) { return point }
    distance += 0.5
  }
}

// A wobble from some town, which comes with it.
fn Picture.draw_wobble(self, wobble: Wobble, edit rng: Rng) -> (List<Vec2>, Place) {
  loop {
    (start, town) = @draw_point(edit rng)
    (other, place) = @draw_point(edit rng)
    if town == :hoard or place != town { continue }
    rest: List<Vec2> = match wobble {
      :slip => [start + direction(F32(rng.float()) * tau) * F32(rng.between(8, 12)) * 0.99]
      :wander => [other]
      :stray => [@draw_land_near(start, edit rng)]
      :detour => [@draw_land_near(start, edit rng), other]
    }

    return ([start] + rest, town)
  }
}

test "with any tool, a press that meets no second place is a tap on its own, or else no order" {
  set_time_limit(12m)
  device = each(Device.desktop, Device.sideways)
  tab = device.open()
  var rng = random.new(1), expected = saved_game(tab)
  for keys in views[..2] {
    picture = device.picture(tab, keys)
    for held in Held.all {
      // A dragon that has flown can't be chosen again.
      wobbles = Wobble.all.filter(wobble => held != :dragon or not wobble.is_tap)
      for wobble in wobbles + wobbles {
        (points, town) = picture.draw_wobble(wobble, edit rng)
        held.pick_up(tab)

        // A finger would slide over other places on a longer way.
        (if wobble == :slip { device.pointer } else { Pointer.mouse }).stroke(tab, points)
        if wobble.is_tap and held == :cart { _ = expected.toggle_stop(:crimson, town) }
        game = saved_game(tab)
        expect (game.carts()[0].round, game.dragon) == (expected.carts()[0].round, expected.dragon)
        expect game.roads == expected.roads
        expect card_shown(tab) == if wobble.is_tap and held == :nothing { town } else { none }
        tab.press("escape")
      }
    }
  }
}
