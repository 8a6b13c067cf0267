// Anything that stands on the map. All figures are drawn in one call, from north to south, so that
// nearer ones cover farther ones.
import gpu
import graphics { RenderPass }
import shading { Quad, Rgb, Rgba, Vec2, vec2, white }
import ./buildings
import ./festivities
import ./ink { Ink }
import ./lair
import ./sky { Sky }
import ./stalls
import ./travelers
import ./wilds

pub type Kind =
  | oak
  | pine
  | mountain
  | sheep
  | boat
  | house
  | tower
  | windmill
  | stall
  | stack
  | person
  | laden_person
  | glum_person
  | cart
  | heap
  | dragon
  | shadow
  | maypole
  | banner

// `at` is where its feet are. In its own units, a figure reaches from -1.0 to 1.0 across and from
// -0.3 to 1.7 up, and `size` is one of those units in leagues. `facing` is -1.0 to mirror it.
// `quirk` is a number from 0.0 to 1.0 that tells it from others of its kind, and each kind has its
// own use for `amount`. `lift` raises it off the ground, by that many leagues.
pub data Figure {
  kind: Kind,
  at: Vec2,
  size: F32,
  lift: F32 = 0,
  tint: Rgb = white,
  facing: F32 = 1,
  quirk: F32 = 0,
  amount: F32 = 0,
}

const outline_leagues: F32 = 0.13

pub fn draw(edit pass: RenderPass, figures: [Figure], sky: Sky) {
  pass.draw_quads(
    gpu.Buffer.of(figures),
    :premultiplied,
    figure => Quad.square(figure.at - vec2(0, figure.lift + 0.7 * figure.size), figure.size),
    (pixel, figure) => figure.color_at(pixel.position_2d(), sky),
  )
}

fn Figure.color_at(self, at: Vec2, sky: Sky) -> Rgba {
  var ink = Ink {
    at: (at - @at + vec2(0, @lift)) * vec2(@facing, -1) / @size,
    blur: sky.blur * 0.65 / @size,
    line: outline_leagues / @size,
  }

  match @kind {
    :oak => wilds.paint_oak(edit ink, self, sky)
    :pine => wilds.paint_pine(edit ink, self, sky)
    :mountain => wilds.paint_mountain(edit ink, self)
    :sheep => wilds.paint_sheep(edit ink, self, sky)
    :boat => wilds.paint_boat(edit ink, self, sky)
    :house => buildings.paint_house(edit ink, self, sky)
    :tower => buildings.paint_tower(edit ink, self, sky)
    :windmill => buildings.paint_windmill(edit ink, self, sky)
    :stall => stalls.paint_stall(edit ink, self, sky)
    :stack => stalls.paint_stack(edit ink, self)
    :person | :laden_person | :glum_person => travelers.paint_person(edit ink, self)
    :cart => travelers.paint_cart(edit ink, self, sky)
    :heap => lair.paint_heap(edit ink, sky)
    :dragon => lair.paint_dragon(edit ink, self, sky)
    :shadow => ink.shadow(0.85)
    :maypole => festivities.paint_maypole(edit ink, sky)
    :banner => festivities.paint_banner(edit ink, self, sky)
  }

  ink.color
}
