// What the page's tests share.
import json
import shading { Vec2 }
import test_tabs { BoundingBox, BrowserTab, css, open_blank_tab, wait }
import ./page/keeper
import ./page/lens { Lens }
import ./realm/fairs { Fair, Stage }
import ./realm/kingdom { Kingdom }
import ./realm/places { Place }
import ./realm/save
import ./realm/verdicts { Counts, Verdicts }

// The GPU is drawn in software, which is slow, so drawing starts off.
pub fn open_game(
  is_paused: Bool = false,
  window: (Int, Int) = (1100, 800),
  has_touch_screen: Bool = false,
) -> BrowserTab {
  tab = open_blank_tab()
  tab.add_gpu()
  if has_touch_screen { tab.add_touch_screen() }
  tab.resize(window.0, window.1)
  tab.set_frame_rate(4)
  tab.visit("/")
  tab.set_gpu_drawing(false)
  if is_paused { tab.click("Pause") }
  wait(500ms)
  tab
}

// Opens a game that has been played outside the page, which is much quicker. It's paused.
pub fn open_saved(realm: Kingdom, has_touch_screen: Bool = false) -> BrowserTab {
  tab = open_game(is_paused: true, has_touch_screen: has_touch_screen)
  load(tab, realm)
  tab
}

pub fn load(tab: BrowserTab, realm: Kingdom) {
  tab.store(:local, keeper.key, save.write(realm))
  tab.reload()
  tab.set_gpu_drawing(false)
  wait(500ms)
}

pub fn saved_game(tab: BrowserTab) -> Kingdom {
  save.read(tab.stored(:local, keeper.key) else "") else panic("there's no save to read")
}

// Barleywick has had these rebukes, and then these towns have won their charters.
pub fn verdicts_of(chartered: [Place], rebukes: Int = 0) -> Verdicts {
  var given = Verdicts()
  for _ in 0..rebukes {
    given.judge(:barleywick, Counts { served: 24, kept_waiting: 188 })
  }

  for town in chartered { given.judge(town, Counts { served: 188, kept_waiting: 0 }) }
  given
}

// The same game, as if its last fair had just closed, and these were its verdicts.
pub fn with_verdicts(realm: Kingdom, given: Verdicts) -> Kingdom {
  text = save.write(realm)
    .replace(json.encode(realm.court), `{"verdicts":` + json.encode(given) + "}")
    .replace(json.encode(realm.market.fair), json.encode(Fair()))
  save.read(text) else panic("it was refused")
}

pub fn played_until(take realm: Kingdom, is_done: fn(Kingdom) -> Bool) -> Kingdom {
  while not is_done(realm) { _ = realm.step(0.1) }
  realm
}

// The same game, with this stage of a fair that isn't judged.
pub fn with_fair(realm: Kingdom, stage: Stage, seconds: Int) -> Kingdom {
  fair = match stage {
    :quiet => json.fill(`{"stage":"quiet","seconds":?}`, seconds)
    :announced(host) => json.fill(`{"stage":{"announced":?},"seconds":?}`, host.name, seconds)
    :open(host) => json.fill(`{"stage":{"open":?},"seconds":?}`, host.name, seconds)
  }

  save.read(save.write(realm).replace(json.encode(realm.market.fair), fair))
    else panic("it was refused")
}

// Applegarth's fair has just been announced. Crimson's round is Highcrown → Eelmarsh, and Azure is
// idle.
pub fn before_applegarths_fair() -> Kingdom {
  var realm = played_until(Kingdom.opening(1), now => now.market.fair.stage != :quiet)
  expect realm.market.fair.stage == :announced(:applegarth)
  expect realm.toggle_stop(:crimson, :eelmarsh)
  realm
}

// A game that has earned all five carts, on the roads that it began with, and has no verdicts.
pub fn master_of_the_mint() -> Kingdom {
  realm = played_until(Kingdom.opening(1), now => now.chronicle.rank() == :master)
  with_verdicts(realm, Verdicts())
}

pub fn pixel_of(tab: BrowserTab, at: Vec2) -> (F64, F64) {
  box = tab.bounding_box(css("canvas"))
  pixel = Lens(box.width, box.height).to_pixels(at)
  (F64(pixel.x), F64(pixel.y))
}

pub fn drag(tab: BrowserTab, through: [Vec2]) {
  for k, at in through {
    (x, y) = pixel_of(tab, at)
    tab.point_at(css("canvas"), x, y)
    if k == 0 { tab.pointer_down() }
  }
}

pub fn tap(tab: BrowserTab, place: Place) {
  drag(tab, [place.at()])
  tab.pointer_up()
}

pub fn take_up_the_hoards_road(tab: BrowserTab) {
  tap(tab, :hoard)
  tab.click("Take up the road to Highcrown")
  tab.click("Close")
}

pub fn resize(tab: BrowserTab, width: Int, height: Int) -> BoundingBox {
  tab.resize(width, height)
  wait(250ms)
  BoundingBox { x: 0, y: 0, width: F64(width), height: F64(height) }
}

// Layout rounds to fractions of a pixel.
pub fn is_inside(inner: BoundingBox, outer: BoundingBox) -> Bool {
  inner.x > outer.x - 0.5
    and inner.y > outer.y - 0.5
    and inner.x + inner.width < outer.x + outer.width + 0.5
    and inner.y + inner.height < outer.y + outer.height + 0.5
}

// The target is in the window, and so is everything in it, with no line cut short.
pub fn expect_readable(tab: BrowserTab, selector: Str, window: BoundingBox) {
  whole = tab.bounding_box(css(selector))
  expect (selector, is_inside(whole, window)) == (selector, true)
  expect tab.bounding_boxes(css("{selector} *")).all(part => is_inside(part, whole))
  expect not tab.overflows_horizontally(css("{selector}, {selector} *"))
}

// Phones both ways up, tablets and desktops, and each side of where the layout changes.
pub const windows: List<(Int, Int)> = [
  (320, 568), (390, 800), (600, 800), (601, 800), (667, 375), (700, 900), (701, 900), (844, 390),
  (1000, 700), (1099, 700), (1100, 500), (1100, 800), (1280, 720), (1920, 1080),
  (320, 639), (320, 640), (601, 568), (666, 568), (1100, 375), (1100, 450),
]
