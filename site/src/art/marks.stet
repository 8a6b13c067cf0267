// What the player is doing, drawn over the map: dotted lines, and rings round places.
import gpu
import graphics { RenderPass }
import math { tau }
import shading { Quad, Rgb, Vec2, direction, sin, vec2 }
import ../realm/places { Place, square_radii }
import ./ink { Ink }
import ./sky { Sky }

// A swell runs along the dots in their `order`, which shows the way that a line goes.
pub data Dot { at: Vec2, color: Rgb, order: F32 }

pub fn line(points: [Vec2], color: Rgb) -> List<Dot> {
  List.filled_by(points.size, k => Dot { at: points[k], color, order: F32(k) })
}

pub fn ring(place: Place, color: Rgb) -> List<Dot> {
  line(
    List.filled_by(32, k => place.at() + direction(F32(k) / 32 * tau) * square_radii * 1.04),
    color,
  )
}

pub fn draw(edit pass: RenderPass, dots: [Dot], sky: Sky) {
  pass.draw_quads(
    gpu.Buffer.of(dots),
    :premultiplied,
    dot => Quad.square(dot.at, 1.2),
    (pixel, dot) => {
      var ink = Ink { at: pixel.position_2d() - dot.at, blur: sky.blur * 0.65, line: 0.18 }
      ink.paint(
        ink.disc(vec2(0, 0), 0.52 + sin(dot.order * tau / 8 - sky.time * 6) * 0.14),
        dot.color,
      )
      ink.color
    },
  )
}
