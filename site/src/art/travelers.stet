// The townsfolk and the coin carts.
import shading { Rgb, abs, direction, fract, random, sin, srgb, vec2 }
import ../money/coins { Purse }
import ../realm/carts { Cart }
import ../realm/folk { Person }
import ../realm/path { Walker }
import ./buildings
import ./figure { Figure }
import ./ink { Ink }
import ./metals
import ./sky { Sky }

const wood = srgb(0x8a5630)
const boots = srgb(0x40302c)
const ashen = srgb(0x8d9096)

fn facing(walker: Walker) -> F32 {
  if walker.faces_west { -1 } else { 1 }
}

// How far the legs have swung, from -1.0 to 1.0.
fn stride(walker: Walker, quirk: F32, sky: Sky) -> F32 {
  if walker.has_arrived() { 0 } else { sin(sky.time * 11 + quirk * 50) }
}

// People wear their own town's color, so a visitor can be told from a local. `amount` is the
// stride.
pub fn of_person(person: Person, sky: Sky) -> Figure? {
  if person.doing is :resting { return none }
  quirk = random(person.purse)
  Figure {
    kind: if person.is_glum {
      :glum_person
    } else if person.has_goods {
      :laden_person
    } else {
      :person
    },
    at: person.walker.at,
    size: 1.45 + quirk * 0.25,
    tint: buildings.tint_of(person.home) * (0.8 + quirk * 0.7),
    facing: facing(person.walker),
    quirk,
    amount: if person.doing is :queueing(_) { 0 } else { stride(person.walker, quirk, sky) },
  }
}

pub fn paint_person(edit ink: Ink, person: Figure) {
  is_glum = person.kind == :glum_person
  skin = if is_glum {
    ashen * 1.5
  } else {
    srgb(0xf7cba4).mix(srgb(0x7d4c30), fract(person.quirk * 13))
  }

  coat = if is_glum { ashen } else { person.tint }
  ink.shadow(0.42)
  for k in 0..2 {
    side = F32(k) * 2 - 1
    ink.wash(
      ink.limb(
        vec2(side * 0.11, 0.35),
        vec2(side * (0.11 + person.amount * 0.2), 0.03),
        0.09,
        0.09,
      ),
      boots,
    )
  }

  ink.at.y -= abs(person.amount) * 0.06
  if person.kind == :laden_person { ink.paint(ink.disc(vec2(-0.42, 0.88), 0.3), srgb(0xf0d48a)) }
  ink.paint(max(ink.limb(vec2(0, 0.3), vec2(0, 0.78), 0.36, 0.2), 0.28 - ink.at.y), coat)
  head = if is_glum { vec2(0.12, 1.05) } else { vec2(0.03, 1.18) }
  ink.paint(ink.disc(head, 0.27), coat * 0.6)
  ink.wash(ink.disc(head + vec2(0.07, -0.05), 0.21), skin)
}

// A cart is followed in the list by its cargo, which is a stack of each metal that it carries.
pub fn of_cart(cart: Cart, load: Purse, sky: Sky) -> List<Figure> {
  (at, forward) = (cart.walker.at, facing(cart.walker))
  var figures: List<Figure> = [
    Figure {
      kind: :cart,
      at,
      size: 4.2,
      tint: srgb(cart.livery.color),
      facing: forward,
      amount: stride(cart.walker, 0, sky),
    },
  ]

  for coin, count in load {
    if count == 0 { continue }
    figures.push(Figure {
      kind: :stack,
      at: at + vec2((F32(coin) * 0.78 - 3.05) * forward, 0),
      lift: 2.35,
      size: 1.5,
      tint: metals.tint(coin),
      quirk: 0.24,
      amount: min((F32(count).sqrt() * 1.6).floor(), 15),
    })
  }

  figures
}

pub fn paint_cart(edit ink: Ink, cart: Figure, sky: Sky) {
  flutter = sin(ink.at.x * 16 - sky.time * 6) * 0.025
  ink.shadow(0.8)
  paint_pony(edit ink, cart.amount, cart.tint)
  ink.wash(ink.limb(vec2(0, 0.36), vec2(0.5, 0.4), 0.02, 0.02), boots)
  ink.wash(ink.box(vec2(-0.88, 0.9), 0.018, 0.5), boots)
  ink.paint(
    max(
      ink.limb(vec2(-0.86, 1.26 + flutter), vec2(-0.3, 1.26 + flutter), 0.14, 0.01),
      -0.86 - ink.at.x,
    ),
    cart.tint,
  )
  ink.paint(ink.box(vec2(-0.36, 0.39), 0.52, 0.14), cart.tint * 0.75)
  for k in 0..2 {
    hub = vec2(F32(k) * 0.56 - 0.64, 0.18)
    turned = (ink.at - hub).rotate(direction(cart.at.x * cart.facing + cart.at.y)).abs()
    ink.paint(
      min(
        abs(ink.disc(hub, 0.15)) - 0.025,
        max(min(turned.x, turned.y) - 0.015, ink.disc(hub, 0.15)),
      ),
      wood * 2,
    )
  }
}

fn paint_pony(edit ink: Ink, swing: F32, blanket: Rgb) {
  coat = srgb(0xf3e6d4)
  for k in 0..4 {
    hip = vec2(0.38 + F32(k / 2) * 0.26, 0.3)
    ink.wash(
      ink.limb(hip, vec2(hip.x + (F32(k % 2) - 0.5) * (0.05 + swing * 0.16), 0.02), 0.04, 0.028),
      boots,
    )
  }

  body = ink.limb(vec2(0.38, 0.37), vec2(0.62, 0.37), 0.125, 0.125)
  neck = ink.limb(vec2(0.66, 0.42), vec2(0.76, 0.66), 0.085, 0.06)
  ink.paint(ink.limb(vec2(0.6, 0.5), vec2(0.72, 0.73), 0.04, 0.04), wood)
  ink.paint(min(min(body, neck), ink.limb(vec2(0.77, 0.67), vec2(0.9, 0.57), 0.065, 0.045)), coat)
  ink.wash(max(body, abs(ink.at.x - 0.48) - 0.09), blanket)
}
