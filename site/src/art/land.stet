// The island itself: its shore, rivers, meadows and fields. The CPU uses the same shapes to decide
// where trees and bridges go.
import shading { Rgb, Vec2, abs, exp, floor, fract, ln, noise, sin, smoothstep, srgb, vec2, white }
import ../realm/places { Place }
import ./sky { Sky }

// The island is a blob around each of these, which are the places and the mountains.
const heartlands: [Vec2; 10] = [
  Place.hoard.at(), Place.highcrown.at(), Place.silkmere.at(), Place.saltmarket.at(),
  Place.barleywick.at(), Place.applegarth.at(), Place.eelmarsh.at(), Place.ewesdale.at(),
  vec2(76, 25), vec2(128, 25),
]

const villages: [Vec2; 4] = [
  Place.barleywick.at(), Place.applegarth.at(), Place.eelmarsh.at(), Place.ewesdale.at(),
]

const deep_sea = srgb(0x1c5578)
const shallows = srgb(0x4cb4bc)
const sand = srgb(0xe8d5a0)
const meadow = srgb(0x86b058)
const woodland = srgb(0x4f8a4e)
const hedge = srgb(0x467843)
const barley = srgb(0xdcc067)
const greens = srgb(0x9cbd52)
const furrows = srgb(0xa8865a)

// Roughly how many leagues inland a point is. It's negative at sea.
pub fn inland(at: Vec2) -> F32 {
  var pull: F32 = 1e-12
  for heart in heartlands { pull += exp((at - heart).length() / -12) }
  ln(pull) * 12 + 17.5 + noise(at * 0.07) * 6 + noise(at * 0.23) * 2 - smoothstep(20, 0, at.y) * 6
}

// Roughly how far it is to the nearest river or lake. It's negative in one.
fn from_fresh_water(at: Vec2) -> F32 {
  run = max(at.y - 16, 0)
  east = 124 + run * run * 0.0062 + sin(run * 0.16) * 3.2 + sin(run * 0.41) * 0.8
  west = 79 - run * run * 0.0066 + sin(run * 0.21 + 2) * 2.8 + sin(run * 0.5) * 0.6
  river = min(abs(at.x - east), abs(at.x - west)) / (1 + run * 0.006) - 0.45 - run * 0.011
  lake = ((at - vec2(136, 61)) * vec2(0.7, 1)).length() - 4 - noise(at * 0.2) * 3.5
  min(river + max(16 - at.y, 0), lake)
}

// Roughly how far it is to any water.
pub fn dryness(at: Vec2) -> F32 { min(inland(at), from_fresh_water(at)) }

// How thickly trees grow, from 0.0 to 1.0.
pub fn forest(at: Vec2) -> F32 { smoothstep(0.4, 0.68, noise(at * 0.055 + 7)) }

// The fields are the cells of a wavy grid.
fn on_field_grid(at: Vec2) -> Vec2 {
  vec2(at.x + at.y * 0.45 + sin(at.y * 0.2) * 1.5, at.y + sin(at.x * 0.13) * 2) / vec2(8, 5)
}

pub fn is_farmed(at: Vec2) -> Bool {
  cell = on_field_grid(at).map(floor) + 0.5
  var nearest: F32 = 99
  for village in villages {
    nearest = min(nearest, ((cell - on_field_grid(village)) * vec2(1, 0.8)).length())
  }

  nearest < 2.2 + noise(cell * 5) * 1.3
}

fn field_color(at: Vec2, sky: Sky) -> Rgb {
  grid = on_field_grid(at)
  crop = noise(grid.map(floor) * 7)
  color = if crop < 0.25 { furrows } else if crop < 0.55 { greens } else { barley }
  rows = sin(if fract(crop * 9) < 0.5 { grid.x * 50 } else { grid.y * 38 })
  from_edge = (vec2(0.5, 0.5) - (grid.map(fract) - 0.5).abs()) * vec2(8, 5)
  hedge.mix(
    color * (0.92 + rows * 0.08),
    smoothstep(-sky.blur, sky.blur, min(from_edge.x, from_edge.y) - 0.18),
  )
}

fn ground_color(at: Vec2, from_sea: F32, from_river: F32, sky: Sky) -> Rgb {
  // The hills are lit from the northwest.
  slope = noise(at * 0.11 + 0.12) - noise(at * 0.11)
  tufts = smoothstep(0.68, 0.8, noise(at * vec2(1.3, 2.1)))
  var color = meadow.mix(woodland, forest(at)) * (1 + slope * 1.1 - tufts * 0.1)
  if is_farmed(at) {
    color = color.mix(field_color(at, sky), smoothstep(1, 1.3, min(from_sea - 1.8, from_river)))
  }

  color.mix(
    sand,
    smoothstep(sky.blur, -sky.blur, min(from_sea - 1.3 - slope * 4, from_river - 0.3)),
  )
}

fn water_color(at: Vec2, depth: F32, sky: Sky) -> Rgb {
  ripple = noise(at * vec2(0.3, 1.1) + vec2(sky.time * 0.15, sin(at.x * 0.5 + sky.time) * 0.2))
  surf = smoothstep(0.8, 1, sin(depth * 1.7 + sky.time * 1.1)) * smoothstep(6, 0, depth) * ripple
  foam = smoothstep(0.4, 0.1, depth) * 0.35 + surf * 0.4 + smoothstep(0.7, 1, ripple) * 0.025
  shallows.mix(deep_sea, 1 - exp(max(depth, 0) / -5)).mix(white, foam)
}

pub fn color_at(at: Vec2, sky: Sky) -> Rgb {
  (from_sea, from_river) = (inland(at), from_fresh_water(at))
  dry = min(from_sea, from_river)
  water_color(at, -dry, sky)
    .mix(ground_color(at, from_sea, from_river, sky), smoothstep(-sky.blur, sky.blur, dry))
}

test "every square is on dry land" {
  edge = shading.direction(F32(each(0..12)) * 0.52) * places.square_radii
  expect Place.all.all(place => dryness(place.at() + edge) > 1)
}
