// Panning and zooming the map, by wheel, drag, pinch and key.
import shading { vec2 }
import test_tabs { BrowserTab, css }
import ./pictures { is_blue, look }
import ./playing { Pointer, open_game, pixel_of, sign_of }
import ./realm/places { Place }

// `playing.open_game` says why these tests set a time limit.
with test_tabs

// How many pixels there are between two signs, which shows how far the map is zoomed.
fn span(tab: BrowserTab) -> F32 {
  (sign_of(tab, :highcrown).middle - sign_of(tab, :hoard).middle).length()
}

test "the wheel zooms in, until the sea is out of sight" {
  set_time_limit(12m)
  tab = open_game()
  for _ in 0..6 { tab.scroll_by(css("canvas"), 0, -100) }
  look(tab)
  expect not is_blue(tab.color_at(css("canvas"), 20, 20))
}

test "a drag on the land pans the map, as far as its edge" {
  set_time_limit(12m)
  tab = open_game(is_paused: true)
  for _ in 0..6 { tab.scroll_by(css("canvas"), 0, -100) }
  (before, zoomed) = (sign_of(tab, :highcrown).middle, span(tab))
  Pointer.mouse.stroke(tab, [vec2(300, 120), vec2(380, 70)])
  expect (sign_of(tab, :highcrown).middle - before - vec2(80, -50)).length() < 1
  expect (span(tab) - zoomed).abs() < 1

  // With the button up, the map stays where it is.
  Pointer.mouse.move_to(tab, vec2(300, 120))
  expect (sign_of(tab, :highcrown).middle - before - vec2(80, -50)).length() < 1

  // These drags start between towns. Highcrown is 100 leagues from the western edge, and 40 from
  // the Hoard.
  for _ in 0..4 { Pointer.mouse.stroke(tab, [vec2(10, 260), vec2(1000, 260)]) }

  expect (sign_of(tab, :highcrown).middle.x - zoomed * 100 / 40.05).abs() < 3
}

test "a pinch zooms in and out, and draws no road even if it starts and ends on towns" {
  set_time_limit(12m)
  tab = open_game(is_paused: true)
  whole = span(tab)
  (hoard, silkmere) = (pixel_of(tab, Place.hoard.at()), pixel_of(tab, Place.silkmere.at()))

  // The second finger goes where the first one's move to Silkmere doubles the gap between them.
  Pointer.finger.hold(tab, [hoard])
  Pointer.second_finger.hold(tab, [hoard * 2 - silkmere])
  Pointer.finger.move_to(tab, silkmere)
  expect (span(tab) - 2 * whole).abs() < 2
  Pointer.second_finger.let_go(tab)
  Pointer.finger.let_go(tab)
  expect tab.is_visible("78 leagues of paving") and tab.count(css(".toast, .place-card")) == 0

  Pointer.finger.hold(tab, [vec2(200, 300)])
  Pointer.second_finger.hold(tab, [vec2(800, 300), vec2(300, 300)])
  expect (span(tab) - whole).abs() < 1
}

test "keys zoom and pan the map" {
  set_time_limit(12m)
  tab = open_game(is_paused: true)
  whole = span(tab)
  tab.focus(css("canvas"))
  for _ in 0..2 { tab.press("+") }
  expect span(tab) > whole * 1.5

  // An arrow moves by a tenth of the canvas.
  before = sign_of(tab, :highcrown).middle
  tab.press("left")
  expect (sign_of(tab, :highcrown).middle - before - vec2(110, 0)).length() < 1
  tab.press("0")
  expect (span(tab) - whole).abs() < 1
}
