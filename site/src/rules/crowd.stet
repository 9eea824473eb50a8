// The crowd fills the card from its line downward, and hides whatever flies behind it there.
import ./space { Spot, card_height, card_width }

pub const column_width = 20
pub const column_count = card_width / column_width

// A line that stops this close to a side of the card is taken to reach it.
const snap_distance = 250

// Beyond the ends of its line, the crowd falls away by this much for each unit across.
const flank_slope = 2

// `tops` has the y of the crowd's upper edge in each column, which is `card_height` where there's
// nobody. Things are thrown from between `left` and `right`.
pub type Crowd { pub readonly tops: List<Int>, pub readonly left: Int, pub readonly right: Int }
  claim @tops.size == column_count
  claim every top in @tops { 0 <= top <= card_height }
  claim 0 <= @left <= @right <= card_width

// With no line there's no crowd, and things are thrown from below the card.
pub fn Crowd.along(line: [Spot]) -> Crowd {
  claim every column, top in result.tops {
    follows(line, column * column_width + column_width / 2, top)
  }

  // A crowd that filled the sky would hide anything. It's never above the line's highest spot.
  claim every top in result.tops {
    top == card_height or any spot in line { spot.y <= top }
  }

  // Things are thrown from all of the line that's on the card.
  claim every spot in line { result.left <= spot.x.clamp(0, card_width) <= result.right }

  leftmost = line.min_by(spot => spot.x) else return nobody()
  rightmost = line.max_by(spot => spot.x) else return nobody()
  left = if leftmost.x < snap_distance { 0 } else { min(leftmost.x, card_width) }
  right = if rightmost.x > card_width - snap_distance { card_width } else { max(rightmost.x, 0) }

  tops = List.filled_by(column_count, column => {
    x = column * column_width + column_width / 2
    top = if x <= leftmost.x {
      leftmost.y + max(left - x, 0) * flank_slope
    } else if x >= rightmost.x {
      rightmost.y + max(x - right, 0) * flank_slope
    } else {
      highest_crossing(line, x)
    }

    top.clamp(0, card_height)
  })

  Crowd { tops, left, right }
}

fn nobody() -> Crowd {
  Crowd { tops: List.filled(column_count, card_height), left: 0, right: card_width }
}

// Who stands between a thing and the viewer. Only the card's edges can hide one that's in front.
pub fn Crowd.covering(self, is_in_front: Bool) -> Crowd {
  claim if is_in_front {
    every top in result.tops { top == card_height }
  } else {
    result == self
  }

  if is_in_front { nobody() } else { self }
}

// A line that doubles back crosses the same x more than once.
fn highest_crossing(line: [Spot], x: Int) -> Int {
  claim every i in 1..line.size {
    if crosses(line[i - 1], line[i], x) { result <= height_at(line[i - 1], line[i], x) }
  }

  claim result == card_height or any i in 1..line.size {
    crosses(line[i - 1], line[i], x) and result == height_at(line[i - 1], line[i], x)
  }

  var highest = card_height
  for i in 1..line.size {
    (from, to) = (line[i - 1], line[i])
    if from.x != to.x and min(from.x, to.x) <= x <= max(from.x, to.x) {
      highest = min(highest, from.y + (to.y - from.y) * (x - from.x) / (to.x - from.x))
    }
  }

  highest
}

pub fn Crowd.top_at(self, x: Int) -> Int { @tops[x.clamp(0, card_width - 1) / column_width] }

// A thing is painted within `reach` of its center. It's out of sight if each part of that square
// is either off the card or behind the crowd.
pub spec fn is_out_of_sight(crowd: Crowd, center: Spot, reach: Int) -> Bool {
  every x in 0..card_width {
    every y in 0..card_height { not shows_at(crowd, center, reach, x, y) }
  }
}

spec fn shows_at(crowd: Crowd, center: Spot, reach: Int, x: Int, y: Int) -> Bool {
  require 0 <= x < card_width

  (x - center.x).abs() <= reach
    and (y - center.y).abs() <= reach
    and y < crowd.tops[x / column_width]
}

pub spec fn is_off_card(center: Spot, reach: Int) -> Bool {
  center.x + reach < 0
    or center.x - reach >= card_width
    or center.y + reach < 0
    or center.y - reach >= card_height
}

pub proof fn only_edges_hide_copies_in_front(crowd: Crowd, center: Spot, reach: Size) {
  claim if is_out_of_sight(crowd.covering(true), center, reach) { is_off_card(center, reach) }

  // Otherwise, the top left corner of the part that's on the card would show.
  prove is_off_card(center, reach)
    or shows_at(
      crowd.covering(true),
      center,
      reach,
      max(center.x - reach, 0),
      max(center.y - reach, 0),
    )
}

pub fn Crowd.hides(self, center: Spot, reach: Size) -> Bool {
  claim result == is_out_of_sight(self, center, reach)
  claim if center.y - reach >= card_height { result }

  if center.y + reach < 0 or center.y - reach >= card_height { return true }
  if center.x + reach < 0 or center.x - reach >= card_width { return true }

  first = max(center.x - reach, 0) / column_width
  last = min(center.x + reach, card_width - 1) / column_width
  prove every column in first..=last {
    if is_out_of_sight(self, center, reach) { @tops[column] <= max(center.y - reach, 0) }
  } by {
    spec x = max(column * column_width, center.x - reach)
    prove not shows_at(self, center, reach, x, max(center.y - reach, 0))
  }

  @tops[first..=last].all(top => top <= max(center.y - reach, 0))
}

// Between the line's ends, the crowd's top is where the line crosses highest, kept on the card.
spec fn follows(line: [Spot], x: Int, top: Int) -> Bool {
  if (every spot in line { spot.x >= x }) or (every spot in line { spot.x <= x }) { return true }
  (every i in 1..line.size {
    if crosses(line[i - 1], line[i], x) { top <= max(height_at(line[i - 1], line[i], x), 0) }
  })
    and (top == card_height or any i in 1..line.size {
      crosses(line[i - 1], line[i], x) and top == max(height_at(line[i - 1], line[i], x), 0)
    })
}

spec fn crosses(from: Spot, to: Spot, x: Int) -> Bool {
  from.x != to.x and (from.x <= x <= to.x or to.x <= x <= from.x)
}

spec fn height_at(from: Spot, to: Spot, x: Int) -> Int {
  require crosses(from, to, x)

  // It's less than a unit from the straight line through the two spots.
  claim (result * (to.x - from.x) - from.y * (to.x - x) - to.y * (x - from.x)).abs()
    < (to.x - from.x).abs()
  claim min(from.y, to.y) <= result <= max(from.y, to.y)

  from.y + (to.y - from.y) * (x - from.x) / (to.x - from.x)
}
