// What the page's tests share.
import shading { Vec2 }
import test_tabs { BrowserTab, css, open_blank_tab, wait }
import ./page/lens { Lens }
import ./realm/places { Place }

// The GPU is drawn in software, which is slow, so drawing starts off.
pub fn open_game(is_paused: Bool = false) -> BrowserTab {
  tab = open_blank_tab()
  tab.add_gpu()
  tab.resize(1100, 800)
  tab.set_frame_rate(4)
  tab.visit("/")
  tab.set_gpu_drawing(false)
  if is_paused { tab.click("Pause") }
  wait(500ms)
  tab
}

pub fn pixel_of(tab: BrowserTab, at: Vec2) -> (F64, F64) {
  box = tab.bounding_box(css("canvas"))
  pixel = Lens(box.width, box.height).to_pixels(at)
  (F64(pixel.x), F64(pixel.y))
}

pub fn drag(tab: BrowserTab, through: [Vec2]) {
  for k, at in through {
    (x, y) = pixel_of(tab, at)
    tab.point_at(css("canvas"), x, y)
    if k == 0 { tab.pointer_down() }
  }
}

pub fn tap(tab: BrowserTab, place: Place) {
  drag(tab, [place.at()])
  tab.pointer_up()
}
