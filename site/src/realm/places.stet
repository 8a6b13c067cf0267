// The places on the map: the dragon's hoard, and seven towns.
// Positions are in leagues, with x running east and y running south.
import shading { Vec2, vec2 }

pub const map_size = vec2(204, 122)

// Half the width and half the height of a market square, which is an oval.
pub const square_radii = vec2(11.5, 8)

// Shoppers choose a market in proportion to its `appeal`. They take their change home with them, so
// the three great markets lose small coins to the four villages.
pub table Place | title: Str   | x: F32 | y: F32 | appeal: F64 | goods: Str {
  hoard         | "The Hoard"  | 102    | 27     | 0           | "nothing"
  highcrown     | "Highcrown"  | 100    | 67     | 6           | "spices"
  silkmere      | "Silkmere"   | 48     | 37     | 5           | "ribbons"
  saltmarket    | "Saltmarket" | 178    | 70     | 5           | "salt"
  barleywick    | "Barleywick" | 26     | 74     | 1           | "bread"
  applegarth    | "Applegarth" | 64     | 98     | 1           | "cider"
  eelmarsh      | "Eelmarsh"   | 139    | 98     | 1           | "eels"
  ewesdale      | "Ewesdale"   | 154    | 35     | 1           | "cheese"
}

pub const towns: List<Place> = Place.all.filter(place => place != :hoard)

pub fn Place.at(self) -> Vec2 { vec2(@x, @y) }

pub fn Place.is_great_market(self) -> Bool { @appeal > 1 }

// How far a point is from the middle of the square, where 1.0 is the square's edge.
pub fn Place.reach(self, point: Vec2) -> F32 { ((point - @at()) / square_radii).length() }

// The place that a pointer at this point means.
pub fn place_at(point: Vec2) -> Place? { Place.all.first_where(place => place.reach(point) < 1.3) }

expect place_at(vec2(104, 70)) == :highcrown
expect place_at(vec2(75, 52)) is none
