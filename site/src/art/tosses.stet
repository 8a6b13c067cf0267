// Coins in the air. Each coin of a sale, or of a changer's swap, is tossed across the counter.
import gpu
import graphics { RenderPass }
import math { pi }
import shading { Quad, Rgb, Rgba, Vec2, abs, cos, random, saturate, sin, vec2, white }
import ../money/coins { Purse }
import ../realm/market { Market, News }
import ./ink { Ink }
import ./metals
import ./sky { Sky }

const flight_seconds: F32 = 0.75

// A handful leaves the hand one coin after another, over no longer than this.
const handful_seconds: F32 = 1.2

// `age` is negative while the coin waits its turn.
data Toss { from: Vec2, to: Vec2, height: F32, age: F32, radius: F32, color: Rgb }

pub type Tosses { flying: List<Toss> = [] }

pub fn Tosses.new() -> Tosses { Tosses {} }

pub fn Tosses.age(edit self, seconds: F32) {
  for edit toss in @flying { toss.age += seconds }
  @flying.retain(toss => toss.age < flight_seconds)
}

pub fn Tosses.note(edit self, news: News, market: Market) {
  match news {
    :sold(sale, customer) => {
      stall = market.stalls[sale.errand.stall].at()
      (buyer, seller) = if sale.errand.is_selling { (stall, customer) } else { (customer, stall) }
      @throw(sale.payment.paid, buyer, seller, 0)
      @throw(sale.payment.change, seller, buyer, 0.5)
    }
    :swapped(changer, counter, delivered, collected) => {
      @throw(delivered, changer - vec2(0, 1.5), counter, 0)
      @throw(collected, counter, changer - vec2(0, 1.5), 0.5)
    }
    else => {}
  }
}

fn Tosses.throw(edit self, handful: Purse, from: Vec2, to: Vec2, delay: F32) {
  gap = min(0.1, handful_seconds / F32(max(handful.sum(), 1)))
  var age = -delay
  for coin, count in handful {
    for _ in 0..count {
      height = 2 + (to - from).length() * (0.3 + random(@flying.size) * 0.3)
      @flying.push(Toss {
        from,
        to,
        height,
        age,
        radius: metals.radius(coin) * 0.7,
        color: metals.tint(coin),
      })

      age -= gap
    }
  }
}

pub fn Tosses.draw(self, edit pass: RenderPass, sky: Sky) {
  pass.draw_quads(
    gpu.Buffer.of(@flying.filter(toss => toss.age > 0)),
    :premultiplied,
    toss => toss.quad(),
    (pixel, toss) => toss.color_at(pixel.uv * 2 - 1, sky),
  )
}

fn Toss.quad(self) -> Quad {
  progress = @age / flight_seconds
  arc = sin(progress * pi)
  Quad.square(@from.mix(@to, progress) - vec2(0, 1.2 + arc * @height), @radius * saturate(arc * 4))
}

fn Toss.color_at(self, at: Vec2, sky: Sky) -> Rgba {
  spin = cos(@age * 9 + @height * 20)
  var ink = Ink { at, blur: sky.blur * 0.6 / @radius, line: 0.14 }
  ink.paint(ink.oval(vec2(0, 0), 0.3 + abs(spin) * 0.45, 0.75), @color * (1 + spin * 0.2))
  ink.wash(ink.disc(vec2(-0.12, -0.28), 0.16), white, opacity: 0.7)
  ink.color
}
