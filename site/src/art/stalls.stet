// The market stalls, and the stacks of coins that show what each place holds.
import shading { abs, modulo, sin, smoothstep, srgb, vec2 }
import ../money/coins { Coin, size_count }
import ../realm/market { Market }
import ../realm/places { Place }
import ./buildings
import ./figure { Figure }
import ./ink { Ink }
import ./metals
import ./sky { Sky }

const wood = srgb(0x9a6a3e)
const canvas = srgb(0xfff6e0)
const gloom = srgb(0x7d8088)

const most_layers: F32 = 15
const layer_height: F32 = 0.095

// An awning fades toward gray as its queue grows.
pub fn figures(market: Market) -> List<Figure> {
  awnings = market.stalls.map(stall => {
    tint = buildings.tint_of(stall.town).mix(gloom, min(F32(stall.queue.size) / 3, 1))
    Figure { kind: :stall, at: stall.at(), size: 3.1, tint, quirk: shading.random(stall.till) }
  })

  awnings
    + Place.all.flat_map(place => List.filled_by(size_count, coin => stack(market, place, coin)))
}

pub fn stack_at(place: Place, coin: Coin) -> shading.Vec2 {
  place.at() + vec2(F32(coin - 2) * 2.7, 11.8)
}

// A stack grows by the square root of its coins, so that both three and three hundred can be read.
fn stack(market: Market, place: Place, coin: Coin) -> Figure {
  layers = min((F32(market.coins_in(place)[coin]).sqrt() * 1.1).floor(), most_layers)
  Figure {
    kind: :stack,
    at: stack_at(place, coin),
    size: 3,
    tint: metals.tint(coin),
    quirk: metals.radius(coin) * 0.34,
    amount: layers,
  }
}

pub fn paint_stall(edit ink: Ink, stall: Figure, sky: Sky) {
  (x, y) = (ink.at.x, ink.at.y)
  ink.shadow(0.85)
  ink.paint(ink.box(vec2(0, 0.6), 0.7, 0.5), wood * 0.22)
  ink.wash(max(abs(abs(x) - 0.68) - 0.04, abs(y - 0.55) - 0.55), wood)

  keeper = sin(sky.time * 0.8 + stall.quirk * 30) * 0.25
  ink.paint(ink.disc(vec2(keeper, 0.4), 0.2), canvas)
  ink.paint(ink.disc(vec2(keeper, 0.71), 0.14), srgb(0xf2c29b).mix(srgb(0x8a5636), stall.quirk))

  wares = max(vec2(modulo(x, 0.24) - 0.12, y - 0.41).length() - 0.08, abs(x) - 0.48)
  ink.paint(wares, stall.tint.mix(srgb(0xffd060), 0.4))
  ink.paint(ink.box(vec2(0, 0.19), 0.76, 0.19), wood * (0.9 + sin(y * 48) * 0.12))

  scallops = abs(sin(x * 13)) * 0.08
  awning = max(max(abs(x) - 0.88 + (y - 1) * 0.35, y - 1.48), 1.04 - scallops - y)
  stripe = smoothstep(-0.2, 0.2, sin(x * 13 / (1.4 - y * 0.4)))
  ink.paint(awning, stall.tint.mix(canvas, stripe) * (0.78 + smoothstep(1.06, 1.1, y) * 0.22))
}

// `amount` is the number of layers, and `quirk` their radius. With none, there's an empty ring.
pub fn paint_stack(edit ink: Ink, stack: Figure) {
  (radius, top) = (stack.quirk, stack.amount * layer_height)
  ink.paint(ink.oval(vec2(0, 0), radius, radius * 0.45), stack.tint * 0.6)
  if stack.amount < 1 {
    ink.wash(ink.oval(vec2(0, 0), radius * 0.8, radius * 0.33), srgb(0x2a2228))
    return
  }

  across = shading.clamp(ink.at.x / radius, -1, 1)
  height = ink.at.y + max(1 - across * across, 0).sqrt() * radius * 0.45
  shine = 0.7 - across * 0.28 + sin(height / layer_height * 6.283) * 0.2
  ink.paint(max(abs(ink.at.x) - radius, max(-height, ink.at.y - top)), stack.tint * shine)
  ink.paint(ink.oval(vec2(0, top), radius, radius * 0.45), stack.tint * 1.15)
}
