// A line that's being dragged out from a place.
import shading { Vec2 }
import ../realm/path
import ../realm/places { Place, place_at }
import ../realm/roads { Road }

pub data Sketch { from: Place, points: List<Vec2> = [] }

// Until it has left its own place, it's only a tap that has slipped.
pub fn Sketch.has_left(self) -> Bool { @points.any(point => place_at(point) != @from) }

// The place that it has reached, if any.
pub fn Sketch.end(self) -> Place? { place_at(try @points.last()) }

// The road that letting go now would ask for.
pub fn Sketch.road(self) -> Road? {
  to = try @end()
  if to == @from { return none }
  Road(@from, to, @points.filter(point => place_at(point) != @from and place_at(point) != to))
}

// The towns that it passes through, in the order that it first meets them.
pub fn Sketch.towns(self) -> List<Place> {
  var met = List<Place>()
  for place in [@from] + @points.filter_map(place_at) {
    if place != :hoard and not met.has(place) { met.push(place) }
  }

  met
}

// It snaps to the place that it has reached, if any.
pub fn Sketch.line(self) -> List<Vec2> {
  tip = @points.last() else return []
  @road()?.points
    else path.smoothed(@from.at(), @points.filter(point => place_at(point) != @from), tip)
}

test "a sketch only makes a road if it ends at another place" {
  bend = shading.vec2(70, 60)
  expect Sketch { from: :hoard, points: [bend] }.road() is none
  expect Sketch { from: :hoard, points: [bend, Place.hoard.at()] }.road() is none
  road = Sketch { from: :hoard, points: [bend, Place.silkmere.at()] }.road() else panic("no road")
  expect road.to == :silkmere and road.points.any(point => (point - bend).length() < 4)
}
