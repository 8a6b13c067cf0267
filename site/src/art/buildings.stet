// The houses round each square, and the tower or windmill behind it.
import shading { Rgb, abs, direction, random, rgb, sin, srgb, vec2 }
import ../realm/places { Place, square_radii }
import ../realm/roads { Roads }
import ./figure { Figure }
import ./ink { Ink }
import ./land
import ./sky { Sky }

const plaster = srgb(0xf6e9cc)
const timber = srgb(0x6b462c)
const stone = srgb(0xcfc8c4)

// The color of a town's roofs and awnings.
table banner(town: Place) -> u32 {
  :highcrown  => 0xd0453c
  :silkmere   => 0x9a56b8
  :saltmarket => 0x3688c8
  :barleywick => 0xd9a03c
  :applegarth => 0xdd7048
  :eelmarsh   => 0x3f9c8c
  else        => 0xc85878
}

pub fn tint_of(town: Place) -> Rgb { srgb(banner(town)) }

// A town builds on more of its plots as it makes sales, but not on a road or in the water.
pub fn of_town(town: Place, sales: Int, roads: Roads) -> List<Figure> {
  plots = (5 + F32(sales).sqrt() * 0.55).to_int_clamped(0, 27)
  var figures = List<Figure>()
  for plot in 0..plots {
    building = on_plot(town, plot)
    if land.dryness(building.at) > 2 and not roads.passes_near(building.at - vec2(0, 1), 3.3) {
      figures.push(building)
    }
  }

  figures
}

// The plots are in arcs of nine. Each arc fills from the north, on alternate sides.
fn on_plot(town: Place, plot: Int) -> Figure {
  (arc, turn) = (F32(plot / 9), F32((plot % 9 + 1) / 2 * (plot % 2 * 2 - 1)))
  quirk = random(Int(town) * 100 + plot)
  angle = turn * (0.46 - arc * 0.05) + arc * 0.2 - 1.57
  at = town.at() + direction(angle) * (square_radii + vec2(2.8, 1.4) + arc * 3.3)
  if plot != 1 and plot != 18 {
    return Figure {
      kind: :house,
      at,
      size: 2.7 + quirk * 0.5,
      tint: tint_of(town) * (0.7 + quirk * 0.4),
      quirk,
    }
  }

  Figure {
    kind: if town.is_great_market() { :tower } else { :windmill },
    at,
    size: 5.6,
    tint: tint_of(town),
    quirk,
  }
}

// A lit window is far brighter than white, so that it still shines once the night has dimmed it.
fn glass(building: Figure, sky: Sky) -> Rgb {
  srgb(0x39405c).mix(rgb(4, 2.2, 0.3), shading.step(0.1 + building.quirk * 0.7, sky.night))
}

pub fn paint_house(edit ink: Ink, house: Figure, sky: Sky) {
  eaves = 0.58 + shading.fract(house.quirk * 7) * 0.26
  ink.shadow(0.85)
  ink.paint(ink.box(vec2(0.38, eaves + 0.42), 0.08, 0.22), stone * 0.6)
  ink.paint(ink.box(vec2(0, eaves / 2), 0.6, eaves / 2), ink.shaded(plaster, 0.42))
  ink.wash(ink.box(vec2(0, eaves - 0.05), 0.6, 0.06), timber, opacity: 0.5)
  ink.wash(max(ink.limb(vec2(-0.28, 0), vec2(-0.28, 0.26), 0.13, 0.13), -ink.at.y), timber)
  ink.wash(ink.box(vec2(0.18, eaves * 0.52), 0.13, 0.11), glass(house, sky))
  roof = max(ink.peak(vec2(0, eaves), 0.76, 0.7 + house.quirk * 0.7), ink.at.y - eaves - 0.56)
  ink.paint(
    roof,
    ink.shaded(house.tint, 0.42 - (ink.at.y - eaves) * 0.55) * (0.94 + sin(ink.at.y * 42) * 0.07),
  )
}

pub fn paint_tower(edit ink: Ink, tower: Figure, sky: Sky) {
  flutter = sin(ink.at.x * 22 - sky.time * 5) * ink.at.x * 0.12
  ink.shadow(0.55)
  ink.paint(
    ink.limb(vec2(0.03, 1.58 + flutter), vec2(0.32, 1.58 + flutter), 0.05, 0.005),
    srgb(0xffcf2e),
  )
  ink.wash(ink.box(vec2(0, 1.5), 0.012, 0.15), timber)
  ink.paint(ink.box(vec2(0, 0.5), 0.22, 0.5), ink.shaded(stone, 0.09))
  ink.paint(ink.peak(vec2(0, 0.98), 0.31, 0.48), ink.shaded(tower.tint, 0.04))
  battlements = shading.step(0, sin(ink.at.x * 36 + 1.57)) * 0.035
  ink.paint(
    ink.box(vec2(0, 0.22 + battlements), 0.4, 0.22 + battlements),
    ink.shaded(stone * 0.9, 0.24),
  )
  ink.wash(ink.limb(vec2(-0.03, 0.72), vec2(-0.03, 0.82), 0.045, 0.045), glass(tower, sky))
  ink.wash(max(ink.limb(vec2(0, 0), vec2(0, 0.18), 0.1, 0.1), -ink.at.y), timber)
}

pub fn paint_windmill(edit ink: Ink, mill: Figure, sky: Sky) {
  ink.shadow(0.5)
  ink.paint(max(ink.peak(vec2(0, 0), 0.34, 2.2), ink.at.y - 0.9), ink.shaded(plaster, 0.12))
  ink.paint(ink.peak(vec2(0, 0.88), 0.28, 0.32), ink.shaded(mill.tint, 0.05))
  ink.wash(ink.box(vec2(-0.02, 0.13), 0.07, 0.13), glass(mill, sky))

  // Folding the turned picture into one eighth paints all four sails at once.
  turned = (ink.at - vec2(0, 0.95)).rotate(direction(sky.time * 0.8 + mill.quirk * 6)).abs()
  ink.at = vec2(max(turned.x, turned.y), min(turned.x, turned.y))
  ink.paint(ink.box(vec2(0.42, 0), 0.24, 0.07), plaster * (0.85 + abs(sin(ink.at.x * 40)) * 0.2))
  ink.wash(ink.box(vec2(0.3, 0), 0.36, 0.015), timber)
}

expect of_town(:highcrown, 0, Roads()).size == 5 and of_town(:highcrown, 900, Roads()).size == 21

test "a town that makes more sales keeps its buildings, and has them all on land" (
  sales: u16,
  more: u16,
) {
  town = each(places.towns)
  (before, after) = (of_town(town, sales, Roads()), of_town(town, Int(sales) + more, Roads()))
  expect after[..before.size] == before and after.all(building => land.dryness(building.at) > 0)
}
