// The sparks on the roads. Each metal streams along a road the way that its coins are drifting, and
// more thickly the more of them there are.
import gpu
import graphics { RenderPass, Texture }
import math { pi }
import shading { Quad, Rgb, Rgba, Vec2, exp, fract, random, saturate, sin, smoothstep, white }
import ../money/coins { Coin, size_count }
import ../realm/drift { Drift }
import ../realm/roads { Road, Roads }
import ./metals
import ./sky { Sky }

const sparks_per_coin: F32 = 2.4
const most_sparks = 70

pub data Spark { at: Vec2, radius: F32, color: Rgb }

pub fn on_roads(roads: Roads, drift: Drift, sky: Sky) -> List<Spark> {
  var sparks = List<Spark>()
  for road in roads.all {
    for coin in 0..size_count {
      sparks += stream(road, coin, drift.net(road.from, road.to, coin), sky)
    }
  }

  sparks
}

fn stream(road: Road, coin: Coin, net: F32, sky: Sky) -> List<Spark> {
  way = road.way_from(if net > 0 { road.from } else { road.to })
  plenty = net.abs() * sparks_per_coin
  List.filled_by(plenty.ceil().to_int_clamped(0, most_sparks), k => {
    seed = (road.leagues * size_count + coin) * 1000 + k * 4
    along = fract(random(seed) + sky.time * (2 + random(seed + 1) * 1.5) / F32(road.leagues))
    twinkle = 0.7 + sin(sky.time * 3 + random(seed + 2) * 60) * 0.3

    // A spark swells from nothing at the start of the road, and when its stream thickens.
    presence = saturate(plenty - F32(k)) * saturate(sin(along * pi) * 5)
    Spark {
      at: beside(way, along, random(seed + 3) * 3.4 - 1.7),
      radius: 1.5 * twinkle * presence,
      color: metals.tint(coin),
    }
  })
}

// The point that's this far to one side of a way, where `along` runs from 0.0 to 1.0.
fn beside(way: [Vec2], along: F32, aside: F32) -> Vec2 {
  steps = along * F32(way.size - 1)
  k = steps.floor().to_int_clamped(0, way.size - 2)
  way[k].mix(way[k + 1], steps - F32(k))
    + (way[k + 1] - way[k]).normalize_or_zero().perpendicular() * aside
}

// Sparks shine by themselves, so each is divided by the `light` that will later fall on it.
pub fn draw(edit pass: RenderPass, sparks: [Spark], light: Texture) {
  camera = copy pass.camera
  pass.draw_quads(
    gpu.Buffer.of(sparks),
    :alpha,
    spark => Quad.square(spark.at, spark.radius),
    (pixel, spark) => {
      falling = light.sample((pixel.position_2d() - camera.top_left) / camera.size).rgb()
      star(pixel.uv * 2 - 1, spark.color, falling)
    },
  )
}

fn star(at: Vec2, color: Rgb, falling: Rgb) -> Rgba {
  points = smoothstep(1.05, 0.8, at.x.abs().sqrt() + at.y.abs().sqrt())
  halo = smoothstep(0.8, 0, at.length()) * 0.4
  (color.mix(white, exp(at.length_squared() * -50) * 0.5) * 1.2 / falling).with_alpha(
    max(points, halo)
  )
}
