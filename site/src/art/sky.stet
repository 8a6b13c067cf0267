// The time of day, and the light that it casts on everything.
import math { tau }
import shading { Rgb, Vec2, cos, noise, rgb, smoothstep, vec2 }

const day_seconds = 180.0

// What every shader knows about the moment. `night` runs from 0.0 to 1.0, and `blur` is the size of
// one pixel, in leagues.
pub data Sky { time: F32, night: F32, sunlight: Rgb, blur: F32 }

pub fn Sky.new(time: F64, blur: F32) -> Sky {
  // An F32 is too coarse for a large time, so the animations start over every tenth day.
  clock = F32(time % (day_seconds * 10))
  sun = cos((clock / F32(day_seconds) - 0.55) * tau)
  night = smoothstep(-0.45, -0.8, sun)
  sunlight = rgb(1.12, 0.74, 0.56)
    .mix(rgb(1.04, 1, 0.94), smoothstep(-0.45, 0.2, sun))
    .mix(rgb(0.13, 0.17, 0.4), night)
  Sky { time: clock, night, sunlight, blur }
}

// The sunlight or moonlight that gets past the clouds.
pub fn Sky.light_at(self, at: Vec2) -> Rgb {
  drifted = at * vec2(0.018, 0.028) - vec2(0.02, 0.006) * @time
  cloud = smoothstep(0.58, 0.72, noise(drifted) * 0.75 + noise(drifted * 3.1) * 0.25)
  @sunlight.mix(@sunlight * rgb(0.72, 0.78, 0.9), cloud)
}

expect Sky(90, 1).night == 0 and Sky(190, 1).night == 1
