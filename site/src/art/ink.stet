// A small kit for painting a figure, one pixel at a time, out of flat shapes with dark outlines.
// A shape is the distance from the pixel to its edge, which is negative inside it. So `min` joins
// two shapes, and `max` keeps the part that they share.
import shading { Rgb, Rgba, Vec2, black, rgb, saturate, smoothstep, transparent, vec2 }

// `at` is the pixel's place in the figure, with y running up. `blur` is the size of a pixel, `line`
// is the width of an outline, and `color` is the premultiplied paint so far.
pub data Ink { at: Vec2, blur: F32, line: F32, color: Rgba = transparent }

// Paints a shape with no outline.
pub fn Ink.wash(edit self, shape: F32, color: Rgb, opacity: F32 = 1) {
  @color = @color.mix(color.opaque(), smoothstep(@blur, -@blur, shape) * opacity)
}

// Paints a shape, and outlines it in a darker shade of its color.
pub fn Ink.paint(edit self, shape: F32, color: Rgb) {
  @wash(shape - @line, color * rgb(0.2, 0.17, 0.22))
  @wash(shape, color)
}

// The shadow under a figure's feet.
pub fn Ink.shadow(edit self, half_width: F32) {
  @wash(@oval(vec2(half_width * 0.15, 0), half_width, half_width * 0.3), black, opacity: 0.33)
}

pub fn Ink.disc(self, center: Vec2, radius: F32) -> F32 { (@at - center).length() - radius }

pub fn Ink.oval(self, center: Vec2, half_width: F32, half_height: F32) -> F32 {
  (((@at - center) / vec2(half_width, half_height)).length() - 1) * min(half_width, half_height)
}

pub fn Ink.box(self, center: Vec2, half_width: F32, half_height: F32) -> F32 {
  outside = (@at - center).abs() - vec2(half_width, half_height)
  max(outside.x, outside.y)
}

// A line with round ends, whose radius changes evenly along it.
pub fn Ink.limb(self, from: Vec2, to: Vec2, from_radius: F32, to_radius: F32) -> F32 {
  along = saturate((@at - from).dot(to - from) / (to - from).length_squared())
  (@at - from.mix(to, along)).length() - shading.mix(from_radius, to_radius, along)
}

// A triangle that points up from the middle of its base.
pub fn Ink.peak(self, base: Vec2, half_width: F32, height: F32) -> F32 {
  offset = @at - base
  side =
    vec2(offset.x.abs() - half_width, offset.y).dot(vec2(height, half_width).normalize_or_zero())
  max(side, -offset.y)
}

// The sun is in the west, so this darkens a color to the east of x.
pub fn Ink.shaded(self, color: Rgb, x: F32) -> Rgb {
  color.mix(color * rgb(0.58, 0.62, 0.74), smoothstep(-@blur, @blur, @at.x - x))
}
