// The scenery between the towns: woods, mountains, sheep, and boats off the shore.
import shading { Vec2, abs, cos, noise, random, sin, srgb, vec2, white }
import ../realm/places { Place }
import ../realm/roads { Roads }
import ./figure { Figure }
import ./ink { Ink }
import ./land
import ./sky { Sky }

const bark = srgb(0x74502f)
const rock = srgb(0x9d93a6)
const snow = srgb(0xf4f4ff)

// The range behind the hoard, as each mountain's x, y and size.
const range: [(F32, F32, F32); 11] = [
  (68, 19, 6.5), (78, 17.5, 8.5), (86, 22, 8), (90, 15.5, 9.5), (102, 19.5, 13), (114, 15, 9),
  (118, 22, 7.5), (125, 17, 9), (134, 18.5, 6), (83, 28, 4.5), (120, 28, 4),
]

// Everything that never moves. Trees are felled where a road runs.
pub fn scenery(roads: Roads) -> List<Figure> {
  var figures =
    range.map(((x, y, size)) => Figure { kind: :mountain, at: vec2(x, y), size, quirk: x / 200 })
  for k in 0..64 * 44 {
    at = vec2(F32(k % 64) + random(k), F32(k / 64) + random(-k)) * vec2(3.2, 2.8)
    if is_wild(at)
        and not roads.passes_near(at - vec2(0, 1.2), 3.6)
        and growth_at(at, k) is some(figure) {
      figures.push(figure)
    }
  }

  figures
}

fn is_wild(at: Vec2) -> Bool {
  land.dryness(at) > 2.2
    and Place.all.all(place => place.reach(at) > 1.75 and place.reach(at - vec2(0, 9)) > 1)
    and range.all(((x, y, size)) => (at - vec2(x, y - size * 0.6)).length() > size * 0.8)
}

fn growth_at(at: Vec2, seed: Int) -> Figure? {
  (luck, quirk) = (random(seed + 5000), random(seed + 9000))
  if land.is_farmed(at) {
    if luck > 0.3 or Place.ewesdale.reach(at) > 3 { return none }
    return Figure { kind: :sheep, at, size: 1.2, quirk, facing: shading.sign(quirk - 0.5) }
  }

  if luck > land.forest(at) * 0.85 + 0.05 { return none }
  size = 2 + quirk * 0.8
  if at.y < 20 + luck * 60 {
    return Figure { kind: :pine, at, size, quirk, tint: srgb(0x2f7a58).mix(srgb(0x4b9457), quirk) }
  }

  tint = if quirk > 0.9 { srgb(0xe0993c) } else { srgb(0x4f9a45).mix(srgb(0x9cc24c), quirk) }
  Figure { kind: :oak, at, size, quirk, tint }
}

// Each boat sails round its own fishing ground.
pub fn boats(sky: Sky) -> List<Figure> {
  [vec2(15, 24), vec2(192, 20), vec2(186, 110), vec2(16, 113), vec2(102, 116)].map(ground => {
    turn = sky.time * 0.06 + ground.x
    at = ground + vec2(sin(turn) * 8, cos(turn) * 3)
    Figure {
      kind: :boat,
      at,
      size: 2.8,
      quirk: ground.x / 200,
      facing: if cos(turn) < 0 { -1 } else { 1 },
    }
  })
}

fn lean_in_wind(edit ink: Ink, tree: Figure, sky: Sky) {
  ink.at.x += sin(sky.time * 1.3 + tree.at.x * 0.15 + tree.quirk * 2) * ink.at.y * 0.03
}

pub fn paint_oak(edit ink: Ink, oak: Figure, sky: Sky) {
  ink.shadow(0.65)
  lean_in_wind(edit ink, oak, sky)
  ink.paint(ink.box(vec2(0, 0.25), 0.07, 0.25), bark)
  boughs = min(ink.disc(vec2(-0.3, 0.68), 0.34), ink.disc(vec2(0.28, 0.7), 0.36))
  crown = min(boughs, ink.disc(vec2(oak.quirk * 0.2 - 0.1, 1.02), 0.42))
  ink.paint(crown, oak.tint * 0.62)
  ink.wash(max(crown, ink.disc(vec2(-0.24, 1.1), 0.58)), oak.tint)
}

pub fn paint_pine(edit ink: Ink, pine: Figure, sky: Sky) {
  ink.shadow(0.55)
  lean_in_wind(edit ink, pine, sky)
  ink.paint(ink.box(vec2(0, 0.15), 0.06, 0.15), bark)
  for k in 0..3 {
    tier = F32(k)
    ink.paint(
      ink.peak(vec2(0, 0.24 + tier * 0.36), 0.52 - tier * 0.11, 0.62),
      ink.shaded(pine.tint, 0.03),
    )
  }
}

pub fn paint_mountain(edit ink: Ink, mountain: Figure) {
  (x, y, seed) = (ink.at.x, ink.at.y, mountain.quirk * 90)
  crags = (noise(vec2(x * 5 + seed, y * 4)) - 0.5) * 0.12
  shape = max(ink.peak(vec2(0, -0.25), 1.02, 1.5) + crags, x * x * 0.25 - 0.2 - y + crags)
  ridge = (noise(vec2(seed, y * 5)) - 0.4) * 0.4 * (1.25 - y)
  stone = srgb(0x6e8f62).mix(rock, shading.smoothstep(-0.2, 0.3, y + crags * 2))
  ink.paint(shape, ink.shaded(stone * (1 + crags * 2), ridge))
  ink.wash(max(shape, 0.72 + abs(sin(x * 11 + seed)) * 0.13 - y), ink.shaded(snow, ridge))
}

pub fn paint_sheep(edit ink: Ink, sheep: Figure, sky: Sky) {
  soot = srgb(0x4a4048)
  grazing = shading.smoothstep(-0.3, 0.3, sin(sky.time * 0.7 + sheep.quirk * 40))
  ink.shadow(0.7)
  ink.wash(min(ink.box(vec2(-0.3, 0.15), 0.07, 0.15), ink.box(vec2(0.2, 0.15), 0.07, 0.15)), soot)
  ink.paint(ink.oval(vec2(-0.05, 0.6), 0.58, 0.38), snow)
  ink.wash(ink.oval(vec2(0.6, 0.8 - grazing * 0.5), 0.26, 0.2), soot)
}

pub fn paint_boat(edit ink: Ink, boat: Figure, sky: Sky) {
  ink.wash(ink.oval(vec2(-0.1, 0), 0.85, 0.12), white, opacity: 0.2)
  ink.at = ink.at.rotate(shading.direction(sin(sky.time * 1.4 + boat.quirk * 9) * 0.07))
  ink.paint(ink.box(vec2(0, 0.85), 0.015, 0.62), bark)
  ink.paint(
    max(ink.oval(vec2(0, 0.42), 0.62, 1), max(0.07 - ink.at.x, 0.42 - ink.at.y)),
    srgb(0xf5ead0),
  )
  ink.paint(max(ink.peak(vec2(0, 0.42), 0.55, 0.8), ink.at.x + 0.07), srgb(0xd9604c))
  ink.paint(max(ink.oval(vec2(0, 0.32), 0.75, 0.34), ink.at.y - 0.27), bark)
}

test "boats stay at sea" (seconds: u16) {
  expect boats(Sky(F64(seconds), 1)).all(boat => land.inland(boat.at) < 0)
}

test "sheep graze in the fields round Ewesdale" {
  flock = scenery(Roads()).filter(figure => figure.kind == :sheep)
  expect flock.size >= 5
  expect flock.all(sheep => Place.all.min_by(place => place.reach(sheep.at)) == :ewesdale)
}
