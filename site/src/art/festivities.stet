// A fair's maypole, which goes up when it's announced, and its fireworks.
import math { tau }
import shading {
  Rgb, Vec2, abs, cos, direction, floor, fract, random, rgb, saturate, sin, srgb, vec2,
}
import ../money/coins { size_count }
import ../realm/fairs { Fair }
import ./figure { Figure }
import ./glitter { Spark }
import ./ink { Ink }
import ./metals
import ./sky { Sky }

const rockets = 3
const sparks_per_rocket = 36

pub fn maypole(fair: Fair) -> Figure? {
  match fair.stage {
    :quiet => none
    :announced(town) | :open(town) => Figure {
      kind: :maypole,
      at: town.at() + vec2(0, 7.5),
      size: 11.5,
    }
  }
}

// Strings of pennants sag from the top of the pole to a post on each side.
pub fn paint_maypole(edit ink: Ink, sky: Sky) {
  (x, y) = (ink.at.x, ink.at.y)
  below_string = 0.42 + (0.95 - abs(x)).powi(2) * 0.4 - y
  pennant =
    max(max(below_string - 0.12 + abs(fract(x * 9) - 0.5) * 0.26, -below_string), abs(x) - 0.89)
  ink.paint(max(abs(abs(x) - 0.93) - 0.01, abs(y - 0.33) - 0.11), srgb(0x8a5630))
  ink.paint(pennant, rainbow(floor(x * 9) * 0.29) * (1 + sin(sky.time * 5 + x * 9) * 0.15))
  ink.paint(
    ink.box(vec2(0, 0.41), 0.02, 0.41),
    rgb(0.8, 0.05, 0.05).mix(shading.white, shading.step(0.5, fract(y * 9 + x * 9))),
  )
  ink.paint(ink.disc(vec2(0, 0.84), 0.04), srgb(0xffcf2e))
}

fn rainbow(hue: F32) -> Rgb {
  rgb(0, 0.33, 0.67).map(shift => (cos((hue + shift) * tau) * 0.5 + 0.5).powi(2))
}

pub fn fireworks(fair: Fair, sky: Sky) -> List<Spark> {
  :open(town) = fair.stage else return []
  var sparks = List<Spark>()
  for rocket in 0..rockets {
    clock = sky.time * 0.45 + F32(rocket) / F32(rockets)
    sparks += burst(town.at(), clock.floor().to_int_clamped() * rockets + rocket, fract(clock))
  }

  sparks
}

// `age` runs from 0.0 to 1.0, as the sparks fly apart, slow down and fall.
fn burst(square: Vec2, seed: Int, age: F32) -> List<Spark> {
  center = square + vec2(random(seed) * 24 - 12, random(-seed) * 6 - 19 + age * age * 3)
  spread = (1 - (1 - age).powi(3)) * 2.4
  List.filled_by(sparks_per_rocket, k => Spark {
    at: center + direction(F32(k) / F32(sparks_per_rocket) * tau) * spread * F32(1 + k % 3),
    radius: saturate((1 - age) * 2) * 1.3,
    color: metals.tint(seed % size_count),
  })
}
