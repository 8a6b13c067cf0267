import ../realm/places

// A league is a pixel here.
fn from_the_hoard(points: [Vec2]) -> Sketch {
  spots = points.map(at => Spot { pixel: at, at, place: places.place_pointed_at(at) })
  Sketch { from: :hoard, first_pixel: Place.hoard.at(), spots }
}

test "a sketch only makes a road if it ends at another place" {
  bend = shading.vec2(70, 60)
  expect from_the_hoard([bend]).road() is none
  expect from_the_hoard([bend, Place.hoard.at()]).road() is none
  road = from_the_hoard([bend, Place.silkmere.at()]).road() else panic("no road")
  expect road.to == :silkmere and road.points.any(point => (point - bend).length() < 4)
}
