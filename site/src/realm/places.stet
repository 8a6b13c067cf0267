// The places on the map: the dragon's hoard, and seven towns.
// Positions are in leagues, with x running east and y running south.
import shading { Vec2, vec2 }

pub const map_size = vec2(204, 122)

// Half the width and half the height of a market square, which is an oval.
pub const square_radii = vec2(11.5, 8)
const yard_radii = vec2(8, 4)

// Shoppers choose a market in proportion to its `appeal`. There are three great markets and four
// villages.
pub table Place | title: Str   | x: F32 | y: F32 | appeal: F64 | goods: Str {
  hoard         | "The Hoard"  | 102    | 27     | 0           | "nothing"
  highcrown     | "Highcrown"  | 100    | 67     | 6           | "spices"
  silkmere      | "Silkmere"   | 48     | 37     | 5           | "ribbons"
  saltmarket    | "Saltmarket" | 178    | 70     | 5           | "salt"
  barleywick    | "Barleywick" | 26     | 74     | 3           | "bread"
  applegarth    | "Applegarth" | 64     | 98     | 3           | "cider"
  eelmarsh      | "Eelmarsh"   | 139    | 98     | 3           | "eels"
  ewesdale      | "Ewesdale"   | 154    | 35     | 3           | "cheese"
}

// These are why coins drift. A great market's prices are just under a round sum, so its customers
// walk off with its small change. A village's are a few pence, so that's where they spend it.
pub table prices(place: Place) -> [Int; 4] {
  :highcrown  => [19, 28, 29, 98]
  :silkmere   => [17, 24, 27, 97]
  :saltmarket => [8, 26, 56, 59]
  :barleywick => [1, 2, 2, 11]
  :applegarth => [3, 4, 6, 13]
  :eelmarsh   => [1, 2, 5, 12]
  else        => [3, 4, 14, 33]
}

pub const towns: List<Place> = Place.all.filter(place => place != :hoard)

pub fn Place.at(self) -> Vec2 { vec2(@x, @y) }

pub fn Place.is_great_market(self) -> Bool { @appeal > 3 }

// How far a point is from the middle of the square, where 1.0 is the square's edge.
pub fn Place.reach(self, point: Vec2) -> F32 { ((point - @at()) / square_radii).length() }

// A place has two shapes: its square with a margin, and its yard, an oval just south of that. Its
// coins are stacked at the north of the yard, and its sign hangs from the middle.
fn Place.is_by_the_square(self, point: Vec2) -> Bool { @reach(point) < 1.3 }

fn Place.is_in_the_yard(self, point: Vec2) -> Bool {
  ((point - @sign_at()) / yard_radii).length() < 1
}

pub fn Place.sign_at(self) -> Vec2 { @at() + vec2(0, 14) }

// The place where a traveler counts as being, which takes in all of its yard. People put out their
// lanterns there, and a saved cart has to be bound for it.
pub fn place_at(point: Vec2) -> Place? {
  Place.all.first_where(place => place.is_by_the_square(point) or place.is_in_the_yard(point))
}

// The place that a pointer means when it isn't on a sign. That takes in only the yard's northern
// half. A sign doesn't grow with a zoom, so the other half then looks like open land.
pub fn place_pointed_at(point: Vec2) -> Place? {
  Place.all.first_where(place => {
    place.is_by_the_square(point) or (place.is_in_the_yard(point) and point.y < place.sign_at().y)
  })
}

test "a traveler and a pointer only differ in the southern half of a yard" {
  place = each(Place.all)
  for (offset, has_traveler, has_pointer) in [
    (vec2(4, 3), true, true),
    (vec2(0, 12), true, true),
    (vec2(0, 16), true, false),
    (vec2(0, 19), false, false),
    (vec2(-5.4, 10.4), false, false),  // The pennies stand here, between the margin and the yard.
  ] {
    expect place_at(place.at() + offset) == if has_traveler { place } else { none }
    expect place_pointed_at(place.at() + offset) == if has_pointer { place } else { none }
  }
}

expect place_at(vec2(104, 70)) == :highcrown
expect place_at(vec2(75, 52)) is none
