// What's laid flat on the land: roads, their bridges, and the market squares.
import gpu
import graphics { RenderPass }
import shading { Quad, Rgba, Vec2, floor, fract, noise, sin, smoothstep, srgb, vec2 }
import ../realm/path
import ../realm/places { Place, square_radii }
import ../realm/roads { Roads }
import ./land
import ./sky { Sky }

const dirt = srgb(0x8d7358)
const verge = srgb(0xc4ad7c)
const planks = srgb(0xb9844c)
const rails = srgb(0x54361f)
const cobbles = srgb(0xe6cfa2)
const scorched = srgb(0x6f6068)

// A short piece of road. All the verges are drawn first, so that roads join where they cross.
data Stretch { from: Vec2, to: Vec2, is_verge: Bool }

data Square { at: Vec2, is_lair: Bool }

pub fn draw(edit pass: RenderPass, roads: Roads, sky: Sky) {
  pass.draw_quads(
    gpu.Buffer.of(stretches(roads, true) + stretches(roads, false)),
    :alpha,
    stretch => Quad.stroke(stretch.from, stretch.to, 2.2),
    (pixel, stretch) => stretch.color_at(pixel.position_2d(), sky),
  )
  pass.draw_quads(
    gpu.Buffer.of(Place.all.map(place => Square { at: place.at(), is_lair: place == :hoard })),
    :alpha,
    square => Quad.rectangle(square.at, square_radii * 2.4, 0),
    (pixel, square) => square.color_at(pixel.position_2d(), sky),
  )
}

fn stretches(roads: Roads, is_verge: Bool) -> List<Stretch> {
  roads.all.flat_map(road => {
    List.filled_by(road.points.size - 1, k => Stretch {
      from: road.points[k],
      to: road.points[k + 1],
      is_verge,
    })
  })
}

fn Stretch.color_at(self, at: Vec2, sky: Sky) -> Rgba {
  half_width: F32 = if @is_verge { 1.7 } else { 1.35 }
  outside = path.distance_to_line(at, @from, @to) - half_width
  color = if land.dryness(at) > 1 {
    (if @is_verge { verge } else { dirt }) * (0.88 + noise(at * 1.7) * 0.24)
  } else if @is_verge {
    rails
  } else {
    planks * (0.85 + sin((at - @from).dot(@to - @from) * 4.7) * 0.2)
  }

  color.with_alpha(smoothstep(sky.blur, -sky.blur, outside))
}

fn Square.color_at(self, at: Vec2, sky: Sky) -> Rgba {
  outside = (((at - @at) / square_radii).length() - 1) * square_radii.y - noise(at * 0.5) * 0.8
  grid = vec2(at.x * 0.7 + floor(at.y) * 0.5, at.y)
  joint = smoothstep(0.38, 0.55, (grid.map(fract) - 0.5).abs().max_abs_component())
  stone = (if @is_lair { scorched } else { cobbles })
    * (0.92 + noise(grid.map(floor) * 3) * 0.12 - joint * 0.16)
  curb = smoothstep(-0.5 - sky.blur, -0.5 + sky.blur, outside)
  (stone * (1 - curb * 0.35)).with_alpha(smoothstep(sky.blur, -sky.blur, outside))
}
