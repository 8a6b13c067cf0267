// Which part of the map the canvas shows. Its pixels are CSS pixels, from its top left corner.
import shading { Camera2d, Vec2, vec2 }
import extra/gestures { Motion }
import extra/zoomable/zoom { Extent, Zoom }
import ../realm/places { map_size }

const most_zoom = 6.0

pub type Lens { width: F64, height: F64, zoom: Zoom }

// It starts with the whole island, so that every town's sign is in the window.
pub fn Lens.new(width: F64, height: F64) -> Lens {
  var lens = Lens { width: 1, height: 1, zoom: Zoom.new() }
  lens.resize(width, height)
  lens
}

pub fn Lens.resize(edit self, width: F64, height: F64) {
  (@width, @height) = (max(width, 1), max(height, 1))
  @zoom_by(1)
}

pub fn Lens.zoom_by(edit self, scale: F64) {
  @follow(Motion { x: @width / 2, y: @height / 2, scale })
}

pub fn Lens.follow(edit self, motion: Motion) {
  whole = map_size.to_f64() * @fitted_scale()
  @zoom.follow(motion, Extent.new(@width, whole.x), Extent.new(@height, whole.y), most_zoom)
}

// How many pixels a league takes when the whole map shows.
fn Lens.fitted_scale(self) -> F64 { min(@width / F64(map_size.x), @height / F64(map_size.y)) }

fn Lens.scale(self) -> F32 { F32(@fitted_scale() * @zoom.scale) }

pub fn Lens.camera(self) -> Camera2d {
  size = vec2(F32(@width), F32(@height)) / @scale()
  Camera2d { top_left: vec2(F32(@zoom.x), F32(@zoom.y)) * map_size - size / 2, size }
}

pub fn Lens.to_map(self, x: F64, y: F64) -> Vec2 {
  @camera().top_left + vec2(F32(x), F32(y)) / @scale()
}

pub fn Lens.to_pixels(self, at: Vec2) -> Vec2 { (at - @camera().top_left) * @scale() }

test "the whole map shows at first, and a zoom keeps what's under the pointer there" {
  var lens = Lens(1020, 800)
  expect (lens.to_pixels(vec2(0, 0)) - vec2(0, 95)).length() < 0.01
  lens.follow(Motion { x: 300, y: 400, scale: 3 })
  expect (lens.to_map(300, 400) - vec2(60, 61)).length() < 0.01
  expect (lens.to_map(315, 400) - vec2(61, 61)).length() < 0.01
}
