// Finds where a throw comes from: the crowd, the top or a side.
import ./crowd { Crowd }
import ./gesture { Gesture }
import ./space { Point, Spot, card_width, point }

// Where a throw's copies come from, and the direction that leads back there.
pub table Source | label: Str       | back_x: F64 | back_y: F64 {
  crowd          | "from the crowd" | 0.0         | 1.0
  top            | "from above"     | 0.0         | -1.0
  left           | "from the left"  | -1.0        | 0.0
  right          | "from the right" | 1.0         | 0.0
}

pub fn Source.way_back(self) -> Point { point(@back_x, @back_y) }

// A throw that starts within this distance above the crowd is thrown by someone in it.
const arm_reach = 350

// One that starts within this distance of a side, and heads well inward, comes from there instead.
const edge_reach = 200

// A hand may draw back by less than this before it throws.
const backswing = 400

// The move from a throw's start to its first spot that's too far off to be part of a backswing.
fn heading_of(throw: Gesture) -> Spot {
  claim any mark, spot in throw {
    gives_heading(throw, mark)
      and result.x == spot.x - throw[0].x
      and result.y == spot.y - throw[0].y
  }

  // All that are far enough count alike, and in a tie `max_by` gives the first.
  start = throw[0]
  to = throw.max_by(spot => {
    (across, down) = (spot.x - start.x, spot.y - start.y)
    min(across * across + down * down, backswing * backswing)
  }) else panic("a throw has spots")

  Spot { x: to.x - start.x, y: to.y - start.y }
}

spec fn gives_heading(throw: Gesture, mark: Int) -> Bool {
  require 0 <= mark < throw.size

  away = squared_distance(throw[0], throw[mark])
  (every i in 0..mark { squared_distance(throw[0], throw[i]) < min(away, 400 * 400) })
    and (away >= 400 * 400 or every spot in throw { squared_distance(throw[0], spot) <= away })
}

spec fn squared_distance(a: Spot, b: Spot) -> Int {
  (b.x - a.x) * (b.x - a.x) + (b.y - a.y) * (b.y - a.y)
}

// Nothing may appear in midair, so a throw that starts there is traced straight back to whatever it
// would meet first.
pub fn source_of(throw: Gesture, crowd: Crowd) -> Source {
  (start, heading) = (throw[0], heading_of(throw))
  if start.x <= edge_reach and heading.x > 2 * heading.y.abs() { return :left }
  if start.x >= card_width - edge_reach and -heading.x > 2 * heading.y.abs() { return :right }

  height = crowd.top_at(start.x) - start.y
  if height <= arm_reach and crowd.left - arm_reach <= start.x <= crowd.right + arm_reach {
    return :crowd
  }

  // Going back, it makes for the top or the crowd, which is `depth` away, and for the left or right
  // edge, which is `inset` away. An upright throw meets only the one, and a level throw the other.
  (top_or_crowd, depth) = if heading.y > 0 { (Source.top, start.y) } else { (Source.crowd, height) }
  if heading.x == 0 { return top_or_crowd }
  (edge, inset) = if heading.x > 0 {
    (Source.left, start.x)
  } else {
    (Source.right, card_width - start.x)
  }

  if heading.y == 0 { return edge }

  // The time that each takes is its distance over the speed toward it. Both times are multiplied by
  // both speeds, which keeps their order and needs no rounding.
  time_to_edge = inset * heading.y.abs()
  time_to_top_or_crowd = depth * heading.x.abs()
  if time_to_edge < time_to_top_or_crowd { edge } else { top_or_crowd }
}

// The rule in README.md for where a throw comes from. `mark` is the spot that gives its heading.
pub proof fn sources_follow_the_rule(throw: Gesture, crowd: Crowd, mark: Size) {
  require mark < throw.size and gives_heading(throw, mark)

  spec (start, to) = (throw[0], throw[mark])
  spec source = source_of(throw, crowd)
  spec is_from_left = start.x <= 200 and to.x - start.x > 2 * (to.y - start.y).abs()
  spec is_from_right = start.x >= 4600 and start.x - to.x > 2 * (to.y - start.y).abs()
  claim if is_from_left { source == :left }
  claim if is_from_right { source == :right }
  claim if not is_from_left and not is_from_right {
    if is_in_reach(start, crowd) or to == start {
      source == :crowd
    } else {
      is_met_first(source, start, to, crowd)
    }
  }
}

spec fn is_in_reach(start: Spot, crowd: Crowd) -> Bool {
  start.y >= crowd.top_at(start.x) - 350 and crowd.left - 350 <= start.x <= crowd.right + 350
}

// A line that's traced back from `to` through `start` meets this source before any other. A tie
// goes to the crowd or the top.
spec fn is_met_first(source: Source, start: Spot, to: Spot, crowd: Crowd) -> Bool {
  (gap, speed) = (gap_to(source, start, crowd), moves_from(source, start, to))
  speed > 0 and every other: Source {
    if other != source and moves_from(other, start, to) > 0 {
      lead = gap_to(other, start, crowd) * speed - gap * moves_from(other, start, to)
      lead > 0 or (lead == 0 and source is :crowd | :top)
    }
  }
}

spec fn gap_to(source: Source, start: Spot, crowd: Crowd) -> Int {
  match source {
    :crowd => crowd.top_at(start.x) - start.y
    :top => start.y
    :left => start.x
    :right => 4800 - start.x
  }
}

// How far a move goes away from a source.
spec fn moves_from(source: Source, start: Spot, to: Spot) -> Int {
  match source {
    :crowd => start.y - to.y
    :top => to.y - start.y
    :left => to.x - start.x
    :right => start.x - to.x
  }
}

// The harm is that copies are seen flying against their arrow. Whatever the hand does within 400 of
// its start, a throw doesn't come from where all the rest of it goes, unless it starts in the
// crowd.
pub proof fn no_throw_comes_from_ahead(throw: Gesture, crowd: Crowd) {
  require any spot in throw { squared_distance(throw[0], spot) >= 400 * 400 }

  spec source = source_of(throw, crowd)
  claim (source == :crowd and is_in_reach(throw[0], crowd)) or any spot in throw {
    squared_distance(throw[0], spot) >= 400 * 400 and moves_from(source, throw[0], spot) > 0
  }
}
