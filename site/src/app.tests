import shading { Vec2, vec2 }
import test_tabs { BrowserTab, TestColor, css, open_blank_tab, open_tab, wait }
import ./art/wilds
import ./page/lens { Lens }
import ./realm/kingdom { Kingdom }
import ./realm/places { Place }
import ./realm/roads { Road }

with test_tabs

// The GPU is drawn in software, which is slow, so only `look` turns drawing on.
fn open_game() -> BrowserTab {
  tab = open_blank_tab()
  tab.add_gpu()
  tab.resize(1100, 800)
  tab.set_frame_rate(4)
  tab.visit("/")
  tab.set_gpu_drawing(false)
  wait(500ms)
  tab
}

fn look(tab: BrowserTab) {
  tab.set_gpu_drawing(true)
  wait(500ms)
  tab.set_gpu_drawing(false)
}

fn pixel_of(tab: BrowserTab, at: Vec2) -> (F64, F64) {
  box = tab.bounding_box(css("canvas"))
  pixel = Lens(box.width, box.height).to_pixels(at)
  (F64(pixel.x), F64(pixel.y))
}

// The color that's drawn at a point of the map.
fn color_on(tab: BrowserTab, at: Vec2) -> TestColor {
  (x, y) = pixel_of(tab, at)
  tab.color_at(css("canvas"), x, y)
}

fn is_water(color: TestColor) -> Bool { color.b > color.r + 40 and color.b >= color.g }

fn is_green(color: TestColor) -> Bool { color.g > color.r + 15 and color.g > color.b + 15 }

test "a browser with no GPU is told so" {
  expect open_tab("/").is_visible("This page needs a browser with WebGPU.")
}

test "the island is green, with a lake in it and the sea around it" {
  tab = open_game()
  look(tab)
  expect is_water(color_on(tab, vec2(4, 4))) and is_water(color_on(tab, vec2(136, 61)))
  expect is_green(color_on(tab, vec2(86, 48)))
}

fn is_pale(color: TestColor) -> Bool { min(color.r, min(color.g, color.b)) > 175 }

fn is_brown(color: TestColor) -> Bool { color.r > color.g + 10 and color.g > color.b + 10 }

test "a road is drawn between places that have one, and ends in a square" {
  tab = open_game()
  look(tab)
  expect is_brown(color_on(tab, Road(:silkmere, :barleywick).points[12]))
  expect not is_brown(color_on(tab, Road(:highcrown, :silkmere).points[10]))
  expect is_brown(color_on(tab, Place.saltmarket.at() + vec2(10, 2)))
}

test "trees stand in the woods, and there's snow on the mountains" {
  tab = open_game()
  look(tab)
  autumn_oak = wilds.scenery(Kingdom.opening(1).roads)
      .first_where(tree => tree.kind == :oak and tree.quirk > 0.9)
    else panic("no oak has turned")
  expect is_brown(color_on(tab, autumn_oak.at - vec2(0, autumn_oak.size * 1.1)))
  expect is_pale(color_on(tab, vec2(101, 7)))
}
