// Positions on the card. The origin is its top left corner, and y points down.
import vectors { Vec2, vec2 }

// The units are a good deal finer than a pixel, so that whole numbers still move smoothly.
pub const card_width = 4800
pub const card_height = 3000

// The rules are stated in whole units, where they can be proved exactly.
pub data Spot { x: Int, y: Int }

// Curves are worked out and painted in floats.
pub type Point = Vec2<F64>

pub fn point(x: F64, y: F64) -> Point { vec2(x, y) }

pub fn Spot.to_point(self) -> Point { point(F64(@x), F64(@y)) }

pub fn nearest_spot(at: Point) -> Spot {
  Spot { x: at.x.round().to_int_clamped(), y: at.y.round().to_int_clamped() }
}

// A drag may run off the card, and is followed for this far beyond its edges.
pub const card_margin = 600

pub fn is_near_card(spot: Spot) -> Bool {
  -card_margin <= spot.x <= card_width + card_margin
    and -card_margin <= spot.y <= card_height + card_margin
}

pub fn distance(a: Point, b: Point) -> F64 { (a - b).length() }

// A line in SVG's path syntax. It begins with a tiny step, so that a single spot shows as a dot.
pub fn path_through(spots: [Spot]) -> Text {
  first = spots.first() else return ""
  "M{first.x} {first.y}h.01" + spots[1..].map(spot => "L{spot.x} {spot.y}").join("")
}

expect path_through([Spot { x: 1, y: 2 }, Spot { x: 3, y: -4 }]) == "M1 2h.01L3 -4"
expect nearest_spot(point(1.6, -2.6)) == Spot { x: 2, y: -3 }
