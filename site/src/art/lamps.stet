// The pools of warm light that push back the night.
import gpu
import graphics { RenderPass }
import shading { Quad, Vec2, rgb, sin, smoothstep, vec2 }
import ../money/coins { groat }
import ../realm/kingdom { Kingdom }
import ../realm/places { Place }
import ./sky { Sky }
import ./stalls

const flame = rgb(1, 0.62, 0.22)

data Lamp { at: Vec2, reach: F32, brightness: F32 }

fn lamps(kingdom: Kingdom) -> List<Lamp> {
  var lit = Place.all.map(place => Lamp { at: place.at(), reach: 24, brightness: 0.55 })
  lit += Place.all.map(place => Lamp {
    at: stalls.stack_at(place, groat),
    reach: 11,
    brightness: 0.35,
  })

  lit += kingdom.market.stalls.map(stall => Lamp { at: stall.at(), reach: 6, brightness: 0.35 })
  lit += kingdom.carts().map(cart => Lamp { at: cart.walker.at, reach: 8, brightness: 0.45 })
  lit.push(Lamp { at: kingdom.dragon.walker.at - vec2(0, 7), reach: 16, brightness: 0.45 })

  // People only carry lanterns on the open road.
  for person in kingdom.folk {
    if places.place_at(person.walker.at) is none {
      lit.push(Lamp { at: person.walker.at, reach: 4, brightness: 0.22 })
    }
  }

  lit
}

pub fn draw(edit pass: RenderPass, kingdom: Kingdom, sky: Sky) {
  pass.draw_quads(
    gpu.Buffer.of(lamps(kingdom)),
    :add,
    lamp => Quad.square(lamp.at - vec2(0, 1), lamp.reach),
    (pixel, lamp) => {
      flicker = 1 + sin(sky.time * 7 + lamp.at.x) * 0.04
      flame.with_alpha(
        smoothstep(0.5, 0.05, (pixel.uv - 0.5).length()) * lamp.brightness * flicker * sky.night
      )
    },
  )
}
