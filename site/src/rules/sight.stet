// Whether any of a throw can be seen. Its guide goes straight from each spot to the next, and a
// fast step may pass over a dip in the crowd, or a corner of the card, with neither end in the
// open.
import ./crowd { Crowd, column_count, column_width, is_out_of_sight }
import ./gesture { Gesture }
import ./space { Spot, card_height, card_width }

pub fn is_hidden(throw: Gesture, crowd: Crowd) -> Bool {
  claim result
    == every i in 1..throw.size { not is_ever_in_the_open(throw[i - 1], throw[i], crowd) }

  for i in 1..throw.size {
    if step_shows(throw[i - 1], throw[i], crowd) { return false }
  }

  true
}

fn step_shows(from: Spot, to: Spot, crowd: Crowd) -> Bool {
  claim result == is_ever_in_the_open(from, to, crowd)

  first = max(min(from.x, to.x) / column_width, 0)
  last = min(max(from.x, to.x) / column_width, column_count - 1)
  prove every column in 0..column_count {
    if is_ever_in_box(across_sky(from, to, column), down_sky(from, to, crowd.tops[column])) {
      first <= column <= last
    }
  } by {
    stays_between_its_ends(across_sky(from, to, column), down_sky(from, to, crowd.tops[column]))
  }

  for column in first..=last {
    left = column * column_width
    across = Axis { from: from.x, to: to.x, low: left, high: left + column_width }
    down = Axis { from: from.y, to: to.y, low: 0, high: crowd.tops[column] }
    if meets_box(across, down) { return true }
  }

  false
}

// A step and a box, measured either across or down. The box includes `low`, but not `high`.
type Axis { from: Int, to: Int, low: Int, high: Int }

// A step that stays put on this axis still has a beginning and an end.
fn Axis.length(self) -> Int { max((@to - @from).abs(), 1) }

// How much of its length the step has gone when it comes to the box, and when it leaves.
fn Axis.entry(self) -> Int { @gap_at(@from) }
fn Axis.exit(self) -> Int { @length() - @gap_at(@to) }

fn Axis.gap_at(self, place: Int) -> Int { max(max(@low - place, place - @high), 0) }

fn Axis.is_inside_at(self, part: Int, whole: Int) -> Bool {
  @low * whole <= @from * whole + (@to - @from) * part < @high * whole
}

// It cuts the step down to the box, and tries the middle of what's left, since the ends of that may
// be on an edge that doesn't count.
fn meets_box(across: Axis, down: Axis) -> Bool {
  claim result == is_ever_in_box(across, down)

  first = max(across.entry() * down.length(), down.entry() * across.length())
  last = min(across.exit() * down.length(), down.exit() * across.length())
  (middle, whole) = (first + last, 2 * across.length() * down.length())
  meets = first <= last and across.is_inside_at(middle, whole) and down.is_inside_at(middle, whole)
  prove if meets {
    is_within(across, middle, whole) and is_within(down, middle, whole)
  }

  prove every part: Int {
    every parts: Int {
      if is_within(across, part, parts) and is_within(down, part, parts) { meets }
    }
  } by {
    cut_loses_nothing(across, down.length(), part, parts)
    cut_loses_nothing(down, across.length(), part, parts)
    middle_is_inside(across, down.length(), first, last, part, parts)
    middle_is_inside(down, across.length(), first, last, part, parts)
  }

  meets
}

// The open is the sky over each column of the crowd, from the top of the card down to the crowd's.
spec fn is_ever_in_the_open(from: Spot, to: Spot, crowd: Crowd) -> Bool {
  any column in 0..column_count {
    is_ever_in_box(across_sky(from, to, column), down_sky(from, to, crowd.tops[column]))
  }
}

spec fn across_sky(from: Spot, to: Spot, column: Int) -> Axis {
  require 0 <= column < column_count

  Axis { from: from.x, to: to.x, low: column * column_width, high: (column + 1) * column_width }
}

spec fn down_sky(from: Spot, to: Spot, top: Int) -> Axis {
  require 0 <= top <= card_height

  Axis { from: from.y, to: to.y, low: 0, high: top }
}

spec fn is_ever_in_box(across: Axis, down: Axis) -> Bool {
  any part: Int {
    any whole: Int {
      is_within(across, part, whole) and is_within(down, part, whole)
    }
  }
}

// Whether the point that's `part / whole` of the way along the step is within the box, on this
// axis.
spec fn is_within(axis: Axis, part: Int, whole: Int) -> Bool {
  0 <= part <= whole
    and axis.low * whole <= axis.from * (whole - part) + axis.to * part < axis.high * whole
}

proof fn stays_between_its_ends(across: Axis, down: Axis) {
  require is_ever_in_box(across, down)

  claim across.low <= max(across.from, across.to) and min(across.from, across.to) < across.high
}

proof fn cut_loses_nothing(axis: Axis, scale: Int, part: Int, whole: Int) {
  require scale > 0 and is_within(axis, part, whole)

  claim axis.entry() * scale * whole <= part * axis.length() * scale <= axis.exit() * scale * whole
}

proof fn middle_is_inside(axis: Axis, scale: Int, first: Int, last: Int, part: Int, whole: Int) {
  require scale > 0 and is_within(axis, part, whole)
  require axis.entry() * scale <= first and last <= axis.exit() * scale
  require first * whole <= part * axis.length() * scale <= last * whole

  claim first <= last and is_within(axis, first + last, 2 * axis.length() * scale)

  // What's left isn't just a point on the edge that doesn't count.
  prove if axis.from < axis.to { first * whole < (axis.high - axis.from) * scale * whole }
  prove if axis.from > axis.to { last * whole > (axis.from - axis.high) * scale * whole }
  prove 0 <= first <= last

  scales_up(axis, first + last, 2 * scale)
}

proof fn scales_up(axis: Axis, gone: Int, scale: Int) {
  spec moved = if axis.from < axis.to { gone } else if axis.from > axis.to { -gone } else { 0 }

  require 0 <= gone <= axis.length() * scale
  require axis.low * scale <= axis.from * scale + moved < axis.high * scale

  claim is_within(axis, gone, axis.length() * scale)
}

// The two harms. The first is that someone is told that a throw which they can see is hidden.
pub proof fn hidden_throws_have_no_spot_in_sight(throw: Gesture, crowd: Crowd, beat: Int) {
  require is_hidden(throw, crowd) and 0 <= beat < throw.size

  claim is_out_of_sight(crowd, throw[beat], 0)

  if beat == 0 {
    ends_count(throw[0], throw[1], crowd)
  } else {
    ends_count(throw[beat - 1], throw[beat], crowd)
  }
}

proof fn ends_count(from: Spot, to: Spot, crowd: Crowd) {
  require not is_ever_in_the_open(from, to, crowd)

  claim is_out_of_sight(crowd, from, 0) and is_out_of_sight(crowd, to, 0)

  prove every part in 0..=1 {
    every column in 0..column_count {
      not is_within(across_sky(from, to, column), part, 1)
        or not is_within(down_sky(from, to, crowd.tops[column]), part, 1)
    }
  }
}

// The second is that a throw which stays below all of the crowd is taken without a word.
pub proof fn low_throws_are_hidden(throw: Gesture, crowd: Crowd) {
  require every spot in throw {
    every top in crowd.tops { top <= spot.y }
  }

  claim is_hidden(throw, crowd)
}

// In front of the crowd, a throw is hidden just if none of it is on the card.
pub proof fn only_edges_hide_throws_in_front(throw: Gesture, crowd: Crowd) {
  claim if is_hidden(throw, crowd.covering(true)) returns hidden {
    hidden == every i in 1..throw.size { not is_ever_on_card(throw[i - 1], throw[i]) }
  }

  prove every i in 1..throw.size {
    is_ever_in_the_open(throw[i - 1], throw[i], crowd.covering(true))
      == is_ever_on_card(throw[i - 1], throw[i])
  } by {
    columns_fill_the_card(throw[i - 1], throw[i], crowd.covering(true))
  }
}

proof fn columns_fill_the_card(from: Spot, to: Spot, crowd: Crowd) {
  require every top in crowd.tops { top == card_height }

  claim is_ever_in_the_open(from, to, crowd) == is_ever_on_card(from, to)

  prove every part: Int {
    every whole: Int {
      if is_within(across_card(from, to), part, whole)
          and is_within(down_sky(from, to, card_height), part, whole) {
        is_ever_in_the_open(from, to, crowd)
      }
    }
  } by {
    is_in_a_column(from, to, crowd, part, whole)
  }
}

proof fn is_in_a_column(from: Spot, to: Spot, crowd: Crowd, part: Int, whole: Int) {
  require every top in crowd.tops { top == card_height }
  require is_within(across_card(from, to), part, whole)
    and is_within(down_sky(from, to, card_height), part, whole)

  claim is_ever_in_the_open(from, to, crowd)

  // This is the column that the point is in.
  spec column = (from.x * (whole - part) + to.x * part) / (column_width * whole)
  prove 0 <= column < column_count  // It's on the card.
  prove is_within(across_sky(from, to, column), part, whole)

  // So the step meets that column's sky.
  prove is_ever_in_box(across_sky(from, to, column), down_sky(from, to, crowd.tops[column]))
}

spec fn across_card(from: Spot, to: Spot) -> Axis {
  Axis { from: from.x, to: to.x, low: 0, high: card_width }
}

spec fn is_ever_on_card(from: Spot, to: Spot) -> Bool {
  is_ever_in_box(across_card(from, to), down_sky(from, to, card_height))
}
