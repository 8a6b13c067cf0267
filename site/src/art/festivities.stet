// A fair's maypole, which goes up when it's announced, its fireworks, and the banner that it wins.
import math { tau }
import shading {
  Rgb, Vec2, abs, cos, direction, floor, fract, random, rgb, saturate, sin, srgb, vec2,
}
import ../money/coins { size_count }
import ../realm/fairs { Fair }
import ../realm/places { Place }
import ./figure { Figure }
import ./glitter { Spark }
import ./ink { Ink }
import ./metals
import ./sky { Sky }

const rockets = 3
const sparks_per_rocket = 36

pub fn maypole(fair: Fair) -> Figure? {
  match fair.stage {
    :quiet => none
    :announced(town) | :open(town) => Figure {
      kind: :maypole,
      at: town.at() + vec2(0, 7.5),
      size: 11.5,
    }
  }
}

// Strings of pennants sag from the top of the pole to a post on each side.
pub fn paint_maypole(edit ink: Ink, sky: Sky) {
  (x, y) = (ink.at.x, ink.at.y)
  below_string = 0.42 + (0.95 - abs(x)).powi(2) * 0.4 - y
  pennant =
    max(max(below_string - 0.12 + abs(fract(x * 9) - 0.5) * 0.26, -below_string), abs(x) - 0.89)
  ink.paint(max(abs(abs(x) - 0.93) - 0.01, abs(y - 0.33) - 0.11), srgb(0x8a5630))
  ink.paint(pennant, rainbow(floor(x * 9) * 0.29) * (1 + sin(sky.time * 5 + x * 9) * 0.15))
  ink.paint(
    ink.box(vec2(0, 0.41), 0.02, 0.41),
    rgb(0.8, 0.05, 0.05).mix(shading.white, shading.step(0.5, fract(y * 9 + x * 9))),
  )
  ink.paint(ink.disc(vec2(0, 0.84), 0.04), srgb(0xffcf2e))
}

// A chartered town flies this at the eastern edge of its square.
pub fn banner(town: Place) -> Figure {
  Figure { kind: :banner, at: town.at() + vec2(12, 6.5), size: 8.5, quirk: random(Int(town)) }
}

// It's royal purple, with a swallow's tail and a golden crown.
pub fn paint_banner(edit ink: Ink, flag: Figure, sky: Sky) {
  gold = srgb(0xffcf2e)
  wave = sin(ink.at.x * 8 - sky.time * 4 + flag.quirk * 6)
  ink.shadow(0.16)
  ink.paint(min(ink.box(vec2(0, 0.78), 0.022, 0.78), ink.disc(vec2(0, 1.6), 0.055)), gold)

  ink.at.y += wave * ink.at.x * 0.05
  cloth = max(ink.box(vec2(0.49, 1.24), 0.45, 0.27), ink.at.x - 0.74 - abs(ink.at.y - 1.24) * 0.75)
  ink.paint(cloth, gold)
  ink.wash(cloth + 0.035, srgb(0x6a24c8) * (1 + wave * 0.18))
  points = ink.at.y - 1.38 + abs(fract((ink.at.x - 0.36) * 7 + 0.5) - 0.5) * 0.26
  ink.wash(max(ink.box(vec2(0.36, 1.25), 0.16, 0.13), points), gold)
}

fn rainbow(hue: F32) -> Rgb {
  rgb(0, 0.33, 0.67).map(shift => (cos((hue + shift) * tau) * 0.5 + 0.5).powi(2))
}

pub fn fireworks(fair: Fair, sky: Sky) -> List<Spark> {
  :open(town) = fair.stage else return []
  var sparks = List<Spark>()
  for rocket in 0..rockets {
    clock = sky.time * 0.45 + F32(rocket) / F32(rockets)
    sparks += burst(town.at(), clock.floor().to_int_clamped() * rockets + rocket, fract(clock))
  }

  sparks
}

// `age` runs from 0.0 to 1.0, as the sparks fly apart, slow down and fall.
fn burst(square: Vec2, seed: Int, age: F32) -> List<Spark> {
  center = square + vec2(random(seed) * 24 - 12, random(-seed) * 6 - 19 + age * age * 3)
  spread = (1 - (1 - age).powi(3)) * 2.4
  List.filled_by(sparks_per_rocket, k => Spark {
    at: center + direction(F32(k) / F32(sparks_per_rocket) * tau) * spread * F32(1 + k % 3),
    radius: saturate((1 - age) * 2) * 1.3,
    color: metals.tint(seed % size_count),
  })
}
