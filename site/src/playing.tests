// How the page's tests open a game, point at its map and measure what it shows.
import shading { Vec2, vec2 }
import test_tabs { BoundingBox, BrowserTab, css, open_blank_tab, wait }
import ./page/keeper
import ./page/lens { Lens }
import ./realm/kingdom { Kingdom }
import ./realm/places { Place }
import ./realm/save
import ./realm/setups { loaded_from }

// The GPU is drawn in software, which is slow, so drawing starts off. Even so, the shortest test
// that opens a game nears the usual limit of 30 seconds, and the longest take over two minutes. So
// each allows 12 minutes, to leave room for a slower machine. Stet only takes that limit as a
// literal in the test itself.
pub fn open_game(
  is_paused: Bool = false,
  window: (Int, Int) = (1100, 800),
  has_touch_screen: Bool = false,
) -> BrowserTab {
  tab = open_blank_tab()
  tab.add_gpu()
  if has_touch_screen { tab.add_touch_screen() }
  tab.resize(window.0, window.1)
  tab.set_frame_rate(4)
  tab.visit("/")
  tab.set_gpu_drawing(false)
  if is_paused { tab.click("Pause") }
  wait(500ms)
  tab
}

// A new game at 1280 by 720, paused at its opening.
pub fn open_on_a_desktop() -> BrowserTab { open_game(is_paused: true, window: (1280, 720)) }

// Opens a game that has been played outside the page, which is much quicker. It's paused.
pub fn open_saved(realm: Kingdom, has_touch_screen: Bool = false) -> BrowserTab {
  tab = open_game(is_paused: true, has_touch_screen: has_touch_screen)
  load(tab, realm)
  tab
}

pub fn load(tab: BrowserTab, realm: Kingdom) {
  tab.store(:local, keeper.key, save.write(realm))
  reload(tab)
}

// A reload would turn drawing back on. The signs only appear with the first frames.
pub fn reload(tab: BrowserTab, waits_for_frames: Bool = true) {
  tab.reload()
  tab.set_gpu_drawing(false)
  if waits_for_frames { wait(500ms) }
}

pub fn save_in(tab: BrowserTab) -> Text {
  tab.stored(:local, keeper.key) else panic("there's no save")
}

pub fn saved_game(tab: BrowserTab) -> Kingdom { loaded_from(save_in(tab)) }

// The messages that are showing, without the buttons that dismiss them.
pub fn messages(tab: BrowserTab) -> List<Text> {
  tab.texts(css(".toast")).map(words => words.replace(" ×", ""))
}

// Where a point of the map is drawn before any zoom, in pixels from the map's top left corner.
pub fn pixel_of(tab: BrowserTab, at: Vec2) -> Vec2 {
  box = tab.bounding_box(css("canvas"))
  Lens(box.width, box.height).to_pixels(at)
}

// A box on the map, in those pixels.
pub data Patch { middle: Vec2, half: Vec2 }

pub fn Patch.has(self, point: Vec2, margin: F32 = 0) -> Bool {
  beyond = (point - @middle).abs() - @half
  max(beyond.x, beyond.y) < margin
}

// The point that's this far inside its left end, or inside its right end.
pub fn Patch.left(self, inset: F32) -> Vec2 { @middle - vec2(@half.x - inset, 0) }

pub fn Patch.right(self, inset: F32) -> Vec2 { @middle + vec2(@half.x - inset, 0) }

pub fn patches(tab: BrowserTab, target: Str) -> List<Patch> {
  map = tab.bounding_box(css("canvas"))
  tab.bounding_boxes(target).map(box => {
    half = vec2(F32(box.width), F32(box.height)) / 2
    Patch { middle: vec2(F32(box.x - map.x), F32(box.y - map.y)) + half, half }
  })
}

pub fn sign_of(tab: BrowserTab, place: Place) -> Patch { patches(tab, css(".sign"))[Int(place)] }

// A finger's number is its position here.
pub type Pointer = mouse | finger | second_finger

pub fn Pointer.move_to(self, tab: BrowserTab, pixel: Vec2) {
  (x, y) = (F64(pixel.x), F64(pixel.y))
  if self == :mouse {
    tab.point_at(css("canvas"), x, y)
  } else {
    tab.finger_move(css("canvas"), x, y, finger: Int(self))
  }
}

// Goes down at the first pixel, moves through the rest, and stays down.
pub fn Pointer.hold(self, tab: BrowserTab, through: [Vec2]) {
  if self == :mouse {
    @move_to(tab, through[0])
    tab.pointer_down()
  } else {
    tab.finger_down(css("canvas"), F64(through[0].x), F64(through[0].y), finger: Int(self))
  }

  for pixel in through[1..] { @move_to(tab, pixel) }
}

pub fn Pointer.let_go(self, tab: BrowserTab) {
  if self == :mouse { tab.pointer_up() } else { tab.finger_up(finger: Int(self)) }
}

// Goes down at the first pixel, and lets go at the last.
pub fn Pointer.stroke(self, tab: BrowserTab, through: [Vec2]) {
  @hold(tab, through)
  @let_go(tab)
}

// A mouse's stroke through the middles of these places.
pub fn drag(tab: BrowserTab, through: [Place]) {
  Pointer.mouse.stroke(tab, through.map(place => pixel_of(tab, place.at())))
}

pub fn tap(tab: BrowserTab, place: Place) { drag(tab, [place]) }

pub fn take_up_the_hoards_road(tab: BrowserTab) {
  tap(tab, :hoard)
  tab.click("Take up the road to Highcrown")
  tab.click("Close")
}

pub fn resize(tab: BrowserTab, width: Int, height: Int) -> BoundingBox {
  tab.resize(width, height)
  wait(250ms)
  BoundingBox { x: 0, y: 0, width: F64(width), height: F64(height) }
}

// Layout rounds to fractions of a pixel.
pub fn is_inside(inner: BoundingBox, outer: BoundingBox) -> Bool {
  inner.x > outer.x - 0.5
    and inner.y > outer.y - 0.5
    and inner.x + inner.width < outer.x + outer.width + 0.5
    and inner.y + inner.height < outer.y + outer.height + 0.5
}

// The target is in the window, and so is everything in it, with no line cut short.
pub fn expect_readable(tab: BrowserTab, selector: Str, window: BoundingBox) {
  whole = tab.bounding_box(css(selector))
  expect (selector, is_inside(whole, window)) == (selector, true)
  expect tab.bounding_boxes(css("{selector} *")).all(part => is_inside(part, whole))
  expect not tab.overflows_horizontally(css("{selector}, {selector} *"))
}

// Phones both ways up, tablets and desktops, and each side of where the layout changes.
pub const windows: List<(Int, Int)> = [
  (320, 568), (390, 800), (600, 800), (601, 800), (667, 375), (700, 900), (701, 900), (844, 390),
  (1000, 700), (1099, 700), (1100, 500), (1100, 800), (1280, 720), (1920, 1080),
  (320, 639), (320, 640), (601, 568), (666, 568), (1100, 375), (1100, 450),
]
