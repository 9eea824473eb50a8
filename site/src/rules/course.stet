// Finds which way a throw goes, and so which throws may be blended.
import ./crowd { Crowd }
import ./gesture { Gesture }
import ./source { Source, source_of }

pub type Side = leftward | rightward
pub type Slope = climbing | diving

// `across` and `down` are how far a throw's end is from its start. Its side and its slope depend on
// all of it, since a hand may let go anywhere.
pub data Course { source: Source, side: Side?, slope: Slope?, across: Int, down: Int }

// A throw has to get at least this far from its start to have a side, or to climb or dive.
pub const clear_drift = 300

pub fn course_of(throw: Gesture, crowd: Crowd) -> Course {
  (start, end) = (throw[0], throw[throw.size - 1])
  Course {
    source: source_of(throw, crowd),
    side: side_of(throw),
    slope: slope_of(throw),
    across: end.x - start.x,
    down: end.y - start.y,
  }
}

pub fn side_of(throw: Gesture) -> Side? {
  claim (result == some(:leftward)) == heads_to(throw, -1)
  claim (result == some(:rightward)) == heads_to(throw, 1)
  claim (result is none) == every spot in throw { (spot.x - throw[0].x).abs() < 300 }

  // In a tie, `max_by` gives the first.
  farthest = try throw.max_by(spot => (spot.x - throw[0].x).abs())
  swing = farthest.x - throw[0].x
  if swing <= -clear_drift { return :leftward }
  if swing >= clear_drift { return :rightward }

  none
}

// The rule in README.md, stated of the throws themselves. `side` is -1 for left and 1 for right.
pub spec fn heads_to(throw: Gesture, side: Int) -> Bool {
  any i, farthest in throw {
    side * (farthest.x - throw[0].x) >= 300 and every j, spot in throw {
      (spot.x - throw[0].x).abs() < (farthest.x - throw[0].x).abs()
        or ((spot.x - throw[0].x).abs() == (farthest.x - throw[0].x).abs() and j >= i)
    }
  }
}

pub fn slope_of(throw: Gesture) -> Slope? {
  if throw.any(spot => throw[0].y - spot.y >= clear_drift) { return :climbing }
  if throw.any(spot => spot.y - throw[0].y >= clear_drift) { return :diving }

  none
}

pub spec fn climbs(throw: Gesture) -> Bool {
  any spot in throw { spot.y <= throw[0].y - 300 }
}

spec fn dives(throw: Gesture) -> Bool {
  not climbs(throw) and any spot in throw { spot.y >= throw[0].y + 300 }
}

// A climb and a dive don't oppose if both mostly go the same way, as two birds' paths might.
fn are_opposed(a: Course, b: Course) -> Bool {
  are_opposite(a.side, b.side)
    or (are_opposite(a.slope, b.slope) and a.across * b.across + a.down * b.down < 0)
}

fn are_opposite<T: Equal>(a: T?, b: T?) -> Bool { a is not none and b is not none and a != b }

pub fn can_blend(a: Course, b: Course) -> Bool { a.source == b.source and not are_opposed(a, b) }

spec fn are_over_a_right_angle_apart(a: Gesture, b: Gesture) -> Bool {
  (a_end, b_end) = (a[a.size - 1], b[b.size - 1])
  (a_end.x - a[0].x) * (b_end.x - b[0].x) + (a_end.y - a[0].y) * (b_end.y - b[0].y) < 0
}

pub spec fn oppose(a: Gesture, b: Gesture) -> Bool {
  opaque

  (heads_to(a, -1) and heads_to(b, 1))
    or (heads_to(a, 1) and heads_to(b, -1))
    or (((climbs(a) and dives(b)) or (dives(a) and climbs(b)))
      and are_over_a_right_angle_apart(a, b))
}

pub spec fn must_part(a: Gesture, b: Gesture, crowd: Crowd) -> Bool {
  oppose(a, b) or source_of(a, crowd) != source_of(b, crowd)
}

pub proof fn courses_follow_the_rule(a: Gesture, b: Gesture, crowd: Crowd) {
  claim can_blend(course_of(a, crowd), course_of(b, crowd)) == not must_part(a, b, crowd)
}
