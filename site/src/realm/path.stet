// Paths across the map, and things that follow them.
import json { Json }
import math { pi }
import shading { Vec2, saturate, sin }

// The distance between the points of a path.
const spacing: F32 = 2

pub fn length(points: [Vec2]) -> F32 {
  var sum: F32 = 0
  for k in 1..points.size { sum += (points[k] - points[k - 1]).length() }
  sum
}

pub fn distance_to_line(point: Vec2, from: Vec2, to: Vec2) -> F32 {
  along = saturate((point - from).dot(to - from) / max((to - from).length_squared(), 1e-6))
  (point - from.mix(to, along)).length()
}

// Turns a shaky sketch into a smooth path with the same ends.
pub fn smoothed(from: Vec2, sketch: [Vec2], to: Vec2) -> List<Vec2> {
  var pen = Walker(from), points: List<Vec2> = [from]
  pen.follow(sketch + [to])
  while not pen.has_arrived() {
    pen.advance(spacing)
    points.push(pen.at)
  }

  for _ in 0..6 {
    for k in 1..points.size - 1 {
      points[k] = points[k].mix(points[k - 1].mix(points[k + 1], 0.5), 0.6)
    }
  }

  points
}

// A gently winding sketch, for a road that nobody drew by hand.
pub fn meander(from: Vec2, to: Vec2) -> List<Vec2> {
  List.filled_by(11, k => {
    along = F32(k + 1) / 12
    sway = sin(along * 7 + from.x + to.y) * sin(along * pi) * 0.06
    from.mix(to, along) + (to - from).perpendicular() * sway
  })
}

// `ahead` has the points that are still to be reached, with the next one last.
pub type Walker {
  pub readonly at: Vec2,
  pub readonly faces_west: Bool = false,
  ahead: List<Vec2> = [],
}

pub Walker is Json

pub fn Walker.new(at: Vec2) -> Walker { Walker { at } }

pub fn Walker.follow(edit self, points: [Vec2]) { @ahead = points.reversed() }

pub fn Walker.has_arrived(self) -> Bool { @ahead.is_empty() }

// Where it will stop, or has.
pub fn Walker.destination(self) -> Vec2 { @ahead.first() else @at }

pub fn Walker.is_sound(self) -> Bool { is_in_reach(@at) and @ahead.all(is_in_reach) }

// A road can be drawn off the edge of the map, but no rank has the paving to go this far.
pub fn is_in_reach(point: Vec2) -> Bool { point.length() < 1000 }

pub fn Walker.advance(edit self, distance: F32) {
  var left = distance
  loop {
    next = @ahead.last() else return
    step = next - @at
    gap = step.length()

    // Someone who is heading north or south doesn't turn round at every wiggle of the road.
    if step.x.abs() > gap * 0.2 { @faces_west = step.x < 0 }
    if gap > left {
      @at += step * (left / gap)
      return
    }

    @at = next
    left -= gap
    _ = @ahead.pop()
  }
}
