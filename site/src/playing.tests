// What the page's tests share.
import shading { Vec2 }
import test_tabs { BoundingBox, BrowserTab, css, open_blank_tab, wait }
import ./page/keeper
import ./page/lens { Lens }
import ./realm/kingdom { Kingdom }
import ./realm/places { Place }
import ./realm/save

// The GPU is drawn in software, which is slow, so drawing starts off.
pub fn open_game(
  is_paused: Bool = false,
  window: (Int, Int) = (1100, 800),
  has_touch_screen: Bool = false,
) -> BrowserTab {
  tab = open_blank_tab()
  tab.add_gpu()
  if has_touch_screen { tab.add_touch_screen() }
  tab.resize(window.0, window.1)
  tab.set_frame_rate(4)
  tab.visit("/")
  tab.set_gpu_drawing(false)
  if is_paused { tab.click("Pause") }
  wait(500ms)
  tab
}

// Opens a game that has been played outside the page, which is much quicker. It's paused.
pub fn open_saved(realm: Kingdom, has_touch_screen: Bool = false) -> BrowserTab {
  tab = open_game(is_paused: true, has_touch_screen: has_touch_screen)
  load(tab, realm)
  tab
}

pub fn load(tab: BrowserTab, realm: Kingdom) {
  tab.store(:local, keeper.key, save.write(realm))
  tab.reload()
  tab.set_gpu_drawing(false)
  wait(500ms)
}

pub fn saved_game(tab: BrowserTab) -> Kingdom {
  save.read(tab.stored(:local, keeper.key) else "") else panic("there's no save to read")
}

pub fn pixel_of(tab: BrowserTab, at: Vec2) -> (F64, F64) {
  box = tab.bounding_box(css("canvas"))
  pixel = Lens(box.width, box.height).to_pixels(at)
  (F64(pixel.x), F64(pixel.y))
}

pub fn drag(tab: BrowserTab, through: [Vec2]) {
  for k, at in through {
    (x, y) = pixel_of(tab, at)
    tab.point_at(css("canvas"), x, y)
    if k == 0 { tab.pointer_down() }
  }
}

pub fn tap(tab: BrowserTab, place: Place) {
  drag(tab, [place.at()])
  tab.pointer_up()
}

pub fn take_up_the_hoards_road(tab: BrowserTab) {
  tap(tab, :hoard)
  tab.click("Take up the road to Highcrown")
  tab.click("Close")
}

pub fn resize(tab: BrowserTab, width: Int, height: Int) -> BoundingBox {
  tab.resize(width, height)
  wait(250ms)
  BoundingBox { x: 0, y: 0, width: F64(width), height: F64(height) }
}

// Layout rounds to fractions of a pixel.
pub fn is_inside(inner: BoundingBox, outer: BoundingBox) -> Bool {
  inner.x > outer.x - 0.5
    and inner.y > outer.y - 0.5
    and inner.x + inner.width < outer.x + outer.width + 0.5
    and inner.y + inner.height < outer.y + outer.height + 0.5
}

// The target is in the window, and so is everything in it, with no line cut short.
pub fn expect_readable(tab: BrowserTab, selector: Str, window: BoundingBox) {
  whole = tab.bounding_box(css(selector))
  expect (selector, is_inside(whole, window)) == (selector, true)
  expect tab.bounding_boxes(css("{selector} *")).all(part => is_inside(part, whole))
  expect not tab.overflows_horizontally(css("{selector}, {selector} *"))
}

// Phones both ways up, tablets and desktops, and each side of where the layout changes.
pub const windows: List<(Int, Int)> = [
  (320, 568), (390, 800), (600, 800), (601, 800), (667, 375), (700, 900), (701, 900), (844, 390),
  (1000, 700), (1099, 700), (1100, 500), (1100, 800), (1280, 720), (1920, 1080),
  (320, 639), (320, 640), (601, 568), (666, 568), (1100, 375), (1100, 450),
]
