// What the page's tests share.
import shading { Vec2 }
import test_tabs { BrowserTab, css, open_blank_tab, wait }
import ./page/keeper
import ./page/lens { Lens }
import ./realm/kingdom { Kingdom }
import ./realm/places { Place }
import ./realm/save

// The GPU is drawn in software, which is slow, so drawing starts off.
pub fn open_game(is_paused: Bool = false) -> BrowserTab {
  tab = open_blank_tab()
  tab.add_gpu()
  tab.resize(1100, 800)
  tab.set_frame_rate(4)
  tab.visit("/")
  tab.set_gpu_drawing(false)
  if is_paused { tab.click("Pause") }
  wait(500ms)
  tab
}

// Opens a game that has been played outside the page, which is much quicker. It's paused.
pub fn open_saved(realm: Kingdom) -> BrowserTab {
  tab = open_game(is_paused: true)
  tab.store(:local, keeper.key, save.write(realm))
  tab.reload()
  tab.set_gpu_drawing(false)
  wait(500ms)
  tab
}

// A game that has earned all five carts, on the roads that it began with.
pub fn master_of_the_mint() -> Kingdom {
  var realm = Kingdom.opening(1)
  while realm.chronicle.rank() != :master { _ = realm.step(0.1) }
  realm
}

pub fn pixel_of(tab: BrowserTab, at: Vec2) -> (F64, F64) {
  box = tab.bounding_box(css("canvas"))
  pixel = Lens(box.width, box.height).to_pixels(at)
  (F64(pixel.x), F64(pixel.y))
}

pub fn drag(tab: BrowserTab, through: [Vec2]) {
  for k, at in through {
    (x, y) = pixel_of(tab, at)
    tab.point_at(css("canvas"), x, y)
    if k == 0 { tab.pointer_down() }
  }
}

pub fn tap(tab: BrowserTab, place: Place) {
  drag(tab, [place.at()])
  tab.pointer_up()
}

pub fn take_up_the_hoards_road(tab: BrowserTab) {
  tap(tab, :hoard)
  tab.click("Take up the road to Highcrown")
  tab.click("Close")
}
