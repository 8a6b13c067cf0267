// A line that's being dragged out from a place.
import shading { Vec2 }
import ../realm/path
import ../realm/places { Place }
import ../realm/roads { Road }

// Where the pointer has been on the map, and the place that it was on there.
pub data Spot { at: Vec2, place: Place? }

pub data Sketch { from: Place, spots: List<Spot> = [] }

// Until it has left its own place, it's only a tap that has slipped.
pub fn Sketch.has_left(self) -> Bool { @spots.any(spot => spot.place != @from) }

// The place that it has reached, if any.
pub fn Sketch.end(self) -> Place? { @spots.last()?.place }

// The road that letting go now would ask for.
pub fn Sketch.road(self) -> Road? {
  to = try @end()
  if to == @from { return none }
  Road(@from, to, @points_off([@from, to]))
}

fn Sketch.points_off(self, ends: [Place]) -> List<Vec2> {
  @spots.filter(spot => ends.all(end => spot.place != end)).map(spot => spot.at)
}

// The towns that it passes through, in the order that it first meets them.
pub fn Sketch.towns(self) -> List<Place> {
  var met = List<Place>()
  for place in [@from] + @spots.filter_map(spot => spot.place) {
    if place != :hoard and not met.has(place) { met.push(place) }
  }

  met
}

// It snaps to the place that it has reached, if any.
pub fn Sketch.line(self) -> List<Vec2> {
  tip = @spots.last() else return []
  @road()?.points else path.smoothed(@from.at(), @points_off([@from]), tip.at)
}
