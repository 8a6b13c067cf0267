// A line that's being dragged out from a place.
import shading { Vec2 }
import ../realm/path
import ../realm/places { Place }
import ../realm/roads { Road }

// In pixels.
const longest_slip: F32 = 12

// Where the pointer has been, on the screen and on the map, and the place that it was on there.
pub data Spot { pixel: Vec2, at: Vec2, place: Place? }

pub data Sketch { from: Place, first_pixel: Vec2, spots: List<Spot> = [] }

// If it has hardly moved, or hasn't left its own place, it's only a tap that has slipped.
pub fn Sketch.is_tap(self) -> Bool {
  @spots.all(spot => (spot.pixel - @first_pixel).length() <= longest_slip)
    or @spots.all(spot => spot.place == @from)
}

pub fn Sketch.meets_another_place(self) -> Bool {
  @spots.any(spot => spot.place is some(place) and place != @from)
}

// The place that it has reached, if any.
pub fn Sketch.end(self) -> Place? { @spots.last()?.place }

// The road that letting go now would ask for.
pub fn Sketch.road(self) -> Road? {
  to = try @end()
  if to == @from or @is_tap() { return none }
  Road(@from, to, @points_off([@from, to]))
}

fn Sketch.points_off(self, ends: [Place]) -> List<Vec2> {
  @spots.filter(spot => ends.all(end => spot.place != end)).map(spot => spot.at)
}

// The towns that it passes through, in the order that it first meets them.
pub fn Sketch.towns(self) -> List<Place> {
  var met = List<Place>()
  for place in [@from] + @spots.filter_map(spot => spot.place) {
    if place != :hoard and not met.has(place) { met.push(place) }
  }

  met
}

// It snaps to the place that it has reached, if any.
pub fn Sketch.line(self) -> List<Vec2> {
  tip = @spots.last() else return []
  @road()?.points else path.smoothed(@from.at(), @points_off([@from]), tip.at)
}
