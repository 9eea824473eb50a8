// The picture of the thing that's thrown, as it was drawn on a square pad.
import ./space { Point, Spot, distance, nearest_spot, path_through, point }

pub const pad_size = 1000
pub const most_strokes = 60
const most_spots = 300

// `mixed` has its own color only on the pad. On the card, each copy takes one of the party colors.
pub table Ink | label: Str | color: Literal {
  black       | "Black"    | "#1b1b2f"
  slate       | "Slate"    | "#3d4266"
  white       | "White"    | "#fffaf0"
  gold        | "Gold"     | "#ffc53d"
  red         | "Red"      | "#e5484d"
  green       | "Green"    | "#30a46c"
  blue        | "Blue"     | "#3e7bfa"
  mixed       | "Mixed"    | "#ff5c7a"
}

pub const party_colors = ["#ff5c7a", "#ffd23f", "#2fd5b4", "#55a8ff", "#b88cff", "#ff9447"]

pub fn Ink.color_for(self, tint: Int) -> Text {
  if self == :mixed { party_colors[tint] } else { @color }
}

// A shape is closed and filled.
pub table Nib | label: Str | width: F64 {
  pen         | "Pen"      | 30.0
  brush       | "Brush"    | 80.0
  shape       | "Shape"    | 16.0
}

pub fn is_on_pad(spot: Spot) -> Bool { 0 <= spot.x <= pad_size and 0 <= spot.y <= pad_size }

pub type Outline = List<Spot> where 1 <= it.size <= most_spots and it.all(is_on_pad)
pub data Stroke { ink: Ink, nib: Nib, outline: Outline }
pub type Drawing = List<Stroke> where it.size <= most_strokes

// The stroke in SVG's path syntax, which a canvas reads too.
pub fn Stroke.path(self) -> Text {
  if @nib == :shape { "{path_through(@outline)}Z" } else { path_through(@outline) }
}

// Keeps a drag's first and last points, and enough between them to be `spacing` apart. A drag that
// would still have more than `most` is thinned further.
pub fn thinned(points: [Point], spacing: F64, most: Size) -> List<Spot> {
  require most >= 2 and spacing > 0.0

  var kept = List<Point>()
  for i, at in points {
    if i == 0 or i == points.size - 1 or distance(at, kept[kept.size - 1]) >= spacing {
      kept.push(at)
    }
  }

  if kept.size > most { thinned(points, spacing * 1.5, most) } else { kept.map(nearest_spot) }
}

pub fn outline_of(points: [Point]) -> Outline? { Outline.of(thinned(points, 14.0, most_spots)) }

pub data Circle { center: Point, radius: F64 }

// A circle that holds all the ink. A copy is scaled so that this is its reach, and turns about its
// center, so it doesn't matter where on the pad it was drawn, or how large.
pub fn bounds_of(drawing: [Stroke]) -> Circle? {
  points = drawing.flat_map(stroke => stroke.outline.map(spot => spot.to_point()))
  var low = try points.first(), high = low
  for at in points { (low, high) = (low.min(at), high.max(at)) }

  center = low.mix(high, 0.5)
  var radius = 0.0
  for stroke in drawing {
    for spot in stroke.outline {
      radius = max(radius, distance(center, spot.to_point()) + stroke.nib.width / 2.0)
    }
  }

  Circle { center, radius }
}
