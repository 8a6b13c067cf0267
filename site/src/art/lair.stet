// The dragon, and the heap of gold that it sleeps on.
import shading {
  Rgb, Vec2, abs, black, cos, floor, fract, mix, noise, sin, smoothstep, srgb, vec2, white,
}
import ../realm/dragon { Dragon }
import ./figure { Figure }
import ./ink { Ink }
import ./sky { Sky }

const hide = srgb(0xc8323e)
const belly = srgb(0xf7b267)
const membrane = srgb(0xf0745a)
const horn = srgb(0xfbefd2)
const gold = srgb(0xf5b928)

pub fn figures(beast: Dragon, sky: Sky) -> List<Figure> {
  aloft = smoothstep(0, 1, beast.aloft)
  [
    Figure { kind: :heap, at: dragon.perch(:hoard) - vec2(0, 0.1), size: 10.5 },
    Figure { kind: :shadow, at: beast.walker.at, size: 0.1 + aloft * 6 },
    Figure {
      kind: :dragon,
      at: beast.walker.at,
      size: 11,
      lift: 1.4 + aloft * (5 + sin(sky.time * 6 + 2) * 0.5),
      facing: if beast.walker.faces_west { -1 } else { 1 },
      amount: aloft,
    },
  ]
}

pub fn paint_heap(edit ink: Ink, sky: Sky) {
  (x, y) = (ink.at.x, ink.at.y)
  mound = max(y - 0.2 - cos(x * 3.2) * 0.24, ink.oval(vec2(0, 0.3), 1.1, 0.54))
  grid = vec2(x * 11 + floor(y * 20) * 0.5, y * 20)
  luck = noise(grid.map(floor) * 3)
  face = smoothstep(0.55, 0.35, (grid.map(fract) - 0.5).length())
  glint = smoothstep(0.97, 1, sin(sky.time * 1.5 + luck * 200))
  color = (gold * (0.45 + face * (0.4 + luck * 0.4) - x * 0.15)).mix(white * 1.5, glint * face)
  ink.paint(mound + (noise(ink.at * 14) - 0.5) * 0.05, color)
}

// `amount` goes from 0.0 to 1.0 as it uncurls from sleep into flight.
pub fn paint_dragon(edit ink: Ink, beast: Figure, sky: Sky) {
  awake = beast.amount
  flap = mix(0.62 + sin(sky.time * 1.2) * 0.03, 0.3 + sin(sky.time * 6) * 0.75, awake)
  head = vec2(0.56, 0.2).mix(vec2(0.6, 0.72), awake)
  paint_wing(edit ink, vec2(0.2, 0.52), flap * 0.9, 0.5)
  paint_body(edit ink, head, awake, sky)
  paint_wing(edit ink, vec2(0.08, 0.48), flap, 1)
  paint_head(edit ink, head, awake)
  for k in 0..3 {
    age = fract(sky.time * 0.22 + F32(k) / 3)
    puff = ink.disc(head + vec2(0.27 + sin(age * 6) * 0.03, 0.06 + age * 0.6), 0.015 + age * 0.07)
    ink.wash(puff, white, opacity: (1 - age) * (1 - awake) * 0.6)
  }
}

fn paint_body(edit ink: Ink, head: Vec2, awake: F32, sky: Sky) {
  (chest, hips, sway) = (vec2(0.12, 0.38), vec2(-0.2, 0.37), sin(sky.time * 2) * 0.03)
  nape = vec2(0.38, 0.4).mix(vec2(0.42, 0.52), awake)
  bend = vec2(-0.58, 0.2).mix(vec2(-0.55, 0.34 - sway), awake)
  curl = vec2(-0.56, 0.02).mix(vec2(-0.72, 0.38), awake)
  tip = vec2(-0.28, sway - 0.06).mix(vec2(-0.85, 0.5 + sway * 2), awake)
  tail = min(
    ink.limb(hips, bend, 0.15, 0.07),
    min(ink.limb(bend, curl, 0.07, 0.045), ink.limb(curl, tip, 0.045, 0.02)),
  )
  neck = min(ink.limb(chest, nape, 0.16, 0.09), ink.limb(nape, head, 0.09, 0.07))
  body = min(ink.limb(chest, hips, 0.19 + sin(sky.time * 1.2) * 0.01, 0.17), min(tail, neck))

  spines = body - abs(fract(ink.at.x * 11) - 0.5) * 0.1 * smoothstep(0.34, 0.44, ink.at.y)
  ink.paint(spines, belly)
  ink.paint(ink.limb(tip, tip + (tip - curl).normalize_or_zero() * 0.13, 0.055, 0), belly)
  ink.paint(body, scales(ink.at))
  ink.wash(
    max(body, ink.oval(vec2(0.05, 0.14), 0.42, 0.15)),
    belly * (0.85 + sin(ink.at.x * 70) * 0.15),
  )
  for k in 0..2 {
    top = hips.mix(chest, F32(k) * 1.15) - vec2(0, 0.07)
    foot = top + vec2(0.03, -0.17).mix(vec2(-0.1, -0.22), awake)
    leg = min(
      ink.limb(top, foot, 0.1 - F32(k) * 0.03, 0.04),
      ink.limb(foot, foot + vec2(0.1, -0.01), 0.04, 0.03),
    )
    ink.paint(leg, scales(ink.at))
  }
}

fn scales(at: Vec2) -> Rgb {
  hide * (0.7 + at.y * 0.7 + sin(at.x * 75) * sin(at.y * 75) * 0.12)
}

// The wing is painted upright, and squashed or turned over by `flap`.
fn paint_wing(edit ink: Ink, shoulder: Vec2, flap: F32, light: F32) {
  unbent = ink.at
  ink.at = (ink.at - shoulder) / vec2(1, if flap < 0 { min(flap, -0.15) } else { max(flap, 0.15) })
  wrist = vec2(0.05, 0.82)
  from_wrist = ink.at - wrist
  angle = (-from_wrist.x).atan2(-from_wrist.y)
  scalloped = from_wrist.length() - 0.8 + abs(sin(angle * 5.5)) * 0.14
  ink.paint(
    max(scalloped, (abs(angle - 0.857) - 0.857) * from_wrist.length()),
    membrane * light * (1.15 - from_wrist.length() * 0.6),
  )
  for k in 0..4 {
    finger = F32(k) * 0.571
    ink.wash(
      ink.limb(wrist, wrist - vec2(sin(finger), cos(finger)) * 0.82, 0.03, 0.012),
      hide * light * 0.6,
    )
  }

  ink.at = unbent
}

fn paint_head(edit ink: Ink, head: Vec2, awake: F32) {
  ink.paint(ink.limb(head + vec2(0.03, 0.07), head + vec2(-0.04, 0.25), 0.03, 0.004), horn * 0.7)
  ink.paint(
    min(ink.disc(head, 0.12), ink.limb(head, head + vec2(0.23, -0.04), 0.09, 0.062)),
    hide * 1.1,
  )
  ink.paint(ink.limb(head + vec2(-0.04, 0.08), head + vec2(-0.17, 0.23), 0.033, 0.004), horn)
  ink.wash(ink.limb(head + vec2(0.06, -0.055), head + vec2(0.27, -0.07), 0.007, 0.006), hide * 0.15)
  ink.wash(ink.disc(head + vec2(0.245, -0.015), 0.012), black)
  eye = ink.oval(head + vec2(0.05, 0.03), 0.036, 0.003 + awake * 0.028)
  ink.paint(eye, gold * awake)
  ink.wash(max(eye, abs(ink.at.x - head.x - 0.06) - 0.01), black)
}
