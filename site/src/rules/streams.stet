// Sorts throws into streams. Only the throws of one stream are ever blended, since the average of
// two opposing throws goes nowhere.
import ./crowd { Crowd }
import ./gesture { Gesture }
import ./space { Point, Spot, card_width, point }

// Where a throw's copies come from, and the direction that leads back there.
pub table Source | label: Str       | back_x: F64 | back_y: F64 {
  crowd          | "from the crowd" | 0.0         | 1.0
  top            | "from above"     | 0.0         | -1.0
  left           | "from the left"  | -1.0        | 0.0
  right          | "from the right" | 1.0         | 0.0
}

pub fn Source.way_back(self) -> Point { point(@back_x, @back_y) }

pub type Side = leftward | rightward
pub type Slope = climbing | diving

// `across` and `down` are how far a throw's end is from its start. Its side and its slope depend on
// all of it, since a hand may let go anywhere.
pub data Course { source: Source, side: Side?, slope: Slope?, across: Int, down: Int }

// A throw has to get at least this far from its start, in some direction, to be heading that way.
pub const clear_drift = 300

// A throw that starts within this distance above the crowd is thrown by someone in it.
const arm_reach = 350

// One that starts within this distance of a side, and heads well inward, comes from there instead.
const edge_reach = 200

// A hand may draw back by less than this before it throws.
const backswing = 400

pub fn course_of(throw: Gesture, crowd: Crowd) -> Course {
  (start, end) = (throw[0], throw[throw.size - 1])
  Course {
    source: source_of(throw, crowd),
    side: side_of(throw),
    slope: slope_of(throw),
    across: end.x - start.x,
    down: end.y - start.y,
  }
}

fn side_of(throw: Gesture) -> Side? {
  claim (result == some(:leftward)) == heads_to(throw, -1)
  claim (result == some(:rightward)) == heads_to(throw, 1)
  claim (result is none) == every spot in throw { (spot.x - throw[0].x).abs() < 300 }

  // In a tie, `max_by` gives the first.
  farthest = try throw.max_by(spot => (spot.x - throw[0].x).abs())
  swing = farthest.x - throw[0].x
  if swing <= -clear_drift { return :leftward }
  if swing >= clear_drift { return :rightward }

  none
}

fn slope_of(throw: Gesture) -> Slope? {
  if throw.any(spot => throw[0].y - spot.y >= clear_drift) { return :climbing }
  if throw.any(spot => spot.y - throw[0].y >= clear_drift) { return :diving }

  none
}

// The move from a throw's start to its first spot that's too far off to be part of a backswing.
fn heading_of(throw: Gesture) -> Spot {
  claim any mark, spot in throw {
    gives_heading(throw, mark)
      and result.x == spot.x - throw[0].x
      and result.y == spot.y - throw[0].y
  }

  // All that are far enough count alike, and in a tie `max_by` gives the first.
  start = throw[0]
  to = throw.max_by(spot => {
    (across, down) = (spot.x - start.x, spot.y - start.y)
    min(across * across + down * down, backswing * backswing)
  }) else panic("a throw has spots")

  Spot { x: to.x - start.x, y: to.y - start.y }
}

// Nothing may appear in midair, so a throw that starts there is traced straight back to whatever it
// would meet first.
fn source_of(throw: Gesture, crowd: Crowd) -> Source {
  (start, heading) = (throw[0], heading_of(throw))
  if start.x <= edge_reach and heading.x > 2 * heading.y.abs() { return :left }
  if start.x >= card_width - edge_reach and -heading.x > 2 * heading.y.abs() { return :right }

  height = crowd.top_at(start.x) - start.y
  if height <= arm_reach and crowd.left - arm_reach <= start.x <= crowd.right + arm_reach {
    return :crowd
  }

  // Going back, it makes for a side and for the top or the crowd, unless it's upright or level.
  (end, depth) = if heading.y > 0 { (Source.top, start.y) } else { (Source.crowd, height) }
  if heading.x == 0 { return end }
  (side, inset) = if heading.x > 0 {
    (Source.left, start.x)
  } else {
    (Source.right, card_width - start.x)
  }

  if heading.y == 0 or inset * heading.y.abs() < depth * heading.x.abs() { side } else { end }
}

// A climb and a dive don't oppose if both mostly go the same way, as two birds' paths might.
fn are_opposed(a: Course, b: Course) -> Bool {
  are_opposite(a.side, b.side)
    or (are_opposite(a.slope, b.slope) and a.across * b.across + a.down * b.down < 0)
}

fn are_opposite<T: Equal>(a: T?, b: T?) -> Bool { a is not none and b is not none and a != b }

fn can_blend(a: Course, b: Course) -> Bool { a.source == b.source and not are_opposed(a, b) }

// Gives the number of each throw's stream. A throw joins the first stream that it can.
pub fn stream_numbers(courses: [Course]) -> List<Size> {
  claim result.size == courses.size
  claim every i, a in courses {
    every j, b in courses {
      if result[i] == result[j] { can_blend(a, b) }
    }
  }

  // Throws aren't kept apart for no reason: each earlier stream has one that this can't blend with.
  claim every i, course in courses {
    every stream in 0..result[i] {
      any j in 0..i { result[j] == stream and not can_blend(course, courses[j]) }
    }
  }

  var numbers = List<Size>()
  for course in courses {
    var stream: Size = 0
    while has_rival(course, stream, courses, numbers) { stream += 1 }

    numbers.push(stream)
  }

  numbers
}

fn has_rival(course: Course, stream: Size, courses: [Course], numbers: [Size]) -> Bool {
  require numbers.size <= courses.size

  claim result
    == any j in 0..numbers.size { numbers[j] == stream and not can_blend(course, courses[j]) }

  for j, number in numbers {
    if number == stream and not can_blend(course, courses[j]) { return true }
  }

  false
}

// `members` has the indexes of the stream's throws. `course` is that of the throw that it's named
// for, which is the first that has a side, or else the very first. `has_climb` is true if any of
// its throws climbs.
pub data Stream { course: Course, members: List<Int>, has_climb: Bool = false }

pub fn streams_of(throws: [Gesture], crowd: Crowd) -> List<Stream> {
  claim every stream in result {
    every i in stream.members { 0 <= i < throws.size }
  }

  claim every i in 0..throws.size {
    any stream in result { stream.members.has(i) }
  }

  // No throw is in two streams, or twice in one, where it would count double.
  claim every m, a in result {
    every n, b in result {
      every i in a.members { m == n or not b.members.has(i) }
    }
  }

  claim every stream in result { is_rising(stream.members) }
  claim result.sum(stream => stream.members.size) == throws.size
  claim every stream in result { not stream.members.is_empty() }
  claim every stream in result {
    every i in stream.members { source_of(throws[i], crowd) == stream.course.source }
  }

  claim every stream in result {
    every i in stream.members {
      every j in stream.members { not must_part(throws[i], throws[j], crowd) }
    }
  }

  // Each stream that a throw passed over already had one that it had to be parted from.
  claim every number, stream in result {
    every i in stream.members {
      every earlier in 0..number {
        any j in result[earlier].members { j < i and must_part(throws[i], throws[j], crowd) }
      }
    }
  }

  // A stream is named for a side just if one of its throws heads there.
  claim every stream in result {
    (stream.course.side == some(:leftward)) == (any i in stream.members { heads_to(throws[i], -1) })
      and (stream.course.side == some(:rightward))
        == (any i in stream.members { heads_to(throws[i], 1) })
  }

  claim every stream in result {
    stream.course.side is not none or stream.course == course_of(throws[stream.members[0]], crowd)
  }

  claim every stream in result {
    stream.has_climb == any i in stream.members { climbs(throws[i]) }
  }

  courses = throws.map(throw => course_of(throw, crowd))
  prove every i, a in throws {
    every j, b in throws {
      can_blend(courses[i], courses[j]) == not must_part(a, b, crowd)
    }
  } by {
    courses_follow_the_rule(a, b, crowd)
  }

  numbers = stream_numbers(courses)
  var streams = List<Stream>()
  for i, number in numbers {
    invariant every n, stream in streams {
      every j in stream.members { 0 <= j < i and numbers[j] == n }
    }

    invariant every stream in streams { is_rising(stream.members) }
    invariant streams.sum(stream => stream.members.size) == i
    invariant every j in 0..i {
      numbers[j] < streams.size and streams[numbers[j]].members.has(j)
    }

    invariant every stream in streams {
      any j in stream.members { stream.course == courses[j] }
    }

    invariant every j in 0..i {
      courses[j].side is none or streams[numbers[j]].course.side == courses[j].side
    }

    invariant every stream in streams {
      stream.course.side is not none or stream.course == courses[stream.members[0]]
    }

    invariant every stream in streams {
      stream.has_climb == any j in stream.members { courses[j].slope == some(:climbing) }
    }

    if number == streams.size { streams.push(Stream { course: courses[i], members: [] }) }
    edit stream = streams[number]
    stream.members.push(i)
    if stream.course.side is none and courses[i].side is not none { stream.course = courses[i] }
    if courses[i].slope == some(:climbing) { stream.has_climb = true }
  }

  // This is why each throw passed over the streams before its own.
  prove every i in 0..throws.size {
    every earlier in 0..numbers[i] {
      any j in 0..i {
        numbers[j] == earlier and must_part(throws[i], throws[j], crowd)
      }
    }
  }

  streams
}

spec fn is_rising(numbers: [Int]) -> Bool {
  every j in 0..numbers.size {
    every i in 0..j { numbers[i] < numbers[j] }
  }
}

table Direction  | label: Str {
  rightward      | "Rightward"
  leftward       | "Leftward"
  upward         | "Upward"
  downward       | "Downward"
  there_and_back | "There and back"
}

fn Stream.direction(self) -> Direction {
  if @course.side == some(:rightward) { return :rightward }
  if @course.side == some(:leftward) { return :leftward }
  if @course.down <= -clear_drift { return :upward }
  if @course.down >= clear_drift and not @has_climb { return :downward }

  :there_and_back
}

pub fn Stream.description(self) -> Text { "{@direction().label} {@course.source.label}" }

pub proof fn streams_are_named_truly(throws: [Gesture], crowd: Crowd, stream: Stream) {
  require streams_of(throws, crowd).has(stream)

  spec first = throws[stream.members[0]]
  spec drop = first[first.size - 1].y - first[0].y
  spec goes_left = any i in stream.members { heads_to(throws[i], -1) }
  spec goes_right = any i in stream.members { heads_to(throws[i], 1) }
  spec goes_up = any i in stream.members { climbs(throws[i]) }
  claim (stream.direction() == :leftward) == goes_left
  claim (stream.direction() == :rightward) == goes_right
  claim (stream.direction() == :upward) == (drop <= -300 and not (goes_left or goes_right))
  claim (stream.direction() == :downward)
    == (drop >= 300 and not (goes_left or goes_right or goes_up))

  // The harm is that someone reads "Downward" while they watch its copies rise.
  claim if goes_up { not stream.description().starts_with("Downward") }
}

// The rule in README.md, stated of the throws themselves. `side` is -1 for left and 1 for right.
spec fn heads_to(throw: Gesture, side: Int) -> Bool {
  any i, farthest in throw {
    side * (farthest.x - throw[0].x) >= 300 and every j, spot in throw {
      (spot.x - throw[0].x).abs() < (farthest.x - throw[0].x).abs()
        or ((spot.x - throw[0].x).abs() == (farthest.x - throw[0].x).abs() and j >= i)
    }
  }
}

spec fn climbs(throw: Gesture) -> Bool {
  any spot in throw { spot.y <= throw[0].y - 300 }
}

spec fn dives(throw: Gesture) -> Bool {
  not climbs(throw) and any spot in throw { spot.y >= throw[0].y + 300 }
}

spec fn are_over_a_right_angle_apart(a: Gesture, b: Gesture) -> Bool {
  (a_end, b_end) = (a[a.size - 1], b[b.size - 1])
  (a_end.x - a[0].x) * (b_end.x - b[0].x) + (a_end.y - a[0].y) * (b_end.y - b[0].y) < 0
}

pub spec fn oppose(a: Gesture, b: Gesture) -> Bool {
  opaque

  (heads_to(a, -1) and heads_to(b, 1))
    or (heads_to(a, 1) and heads_to(b, -1))
    or (((climbs(a) and dives(b)) or (dives(a) and climbs(b)))
      and are_over_a_right_angle_apart(a, b))
}

spec fn must_part(a: Gesture, b: Gesture, crowd: Crowd) -> Bool {
  oppose(a, b) or source_of(a, crowd) != source_of(b, crowd)
}

proof fn courses_follow_the_rule(a: Gesture, b: Gesture, crowd: Crowd) {
  claim can_blend(course_of(a, crowd), course_of(b, crowd)) == not must_part(a, b, crowd)
}

// The rule in README.md for where a throw comes from. `mark` is the spot that gives its heading.
pub proof fn sources_follow_the_rule(throw: Gesture, crowd: Crowd, mark: Size) {
  require mark < throw.size and gives_heading(throw, mark)

  spec (start, to) = (throw[0], throw[mark])
  spec source = source_of(throw, crowd)
  spec is_from_left = start.x <= 200 and to.x - start.x > 2 * (to.y - start.y).abs()
  spec is_from_right = start.x >= 4600 and start.x - to.x > 2 * (to.y - start.y).abs()
  claim if is_from_left { source == :left }
  claim if is_from_right { source == :right }
  claim if not is_from_left and not is_from_right {
    if is_in_reach(start, crowd) or to == start {
      source == :crowd
    } else {
      is_met_first(source, start, to, crowd)
    }
  }
}

spec fn gives_heading(throw: Gesture, mark: Int) -> Bool {
  require 0 <= mark < throw.size

  away = squared_distance(throw[0], throw[mark])
  (every i in 0..mark { squared_distance(throw[0], throw[i]) < min(away, 400 * 400) })
    and (away >= 400 * 400 or every spot in throw { squared_distance(throw[0], spot) <= away })
}

spec fn squared_distance(a: Spot, b: Spot) -> Int {
  (b.x - a.x) * (b.x - a.x) + (b.y - a.y) * (b.y - a.y)
}

spec fn is_in_reach(start: Spot, crowd: Crowd) -> Bool {
  start.y >= crowd.top_at(start.x) - 350 and crowd.left - 350 <= start.x <= crowd.right + 350
}

// A line that's traced back from `to` through `start` meets this source before any other. A tie
// goes to the crowd or the top.
spec fn is_met_first(source: Source, start: Spot, to: Spot, crowd: Crowd) -> Bool {
  (gap, speed) = (gap_to(source, start, crowd), moves_from(source, start, to))
  speed > 0 and every other: Source {
    if other != source and moves_from(other, start, to) > 0 {
      lead = gap_to(other, start, crowd) * speed - gap * moves_from(other, start, to)
      lead > 0 or (lead == 0 and source is :crowd | :top)
    }
  }
}

spec fn gap_to(source: Source, start: Spot, crowd: Crowd) -> Int {
  match source {
    :crowd => crowd.top_at(start.x) - start.y
    :top => start.y
    :left => start.x
    :right => 4800 - start.x
  }
}

// How far a move goes away from a source.
spec fn moves_from(source: Source, start: Spot, to: Spot) -> Int {
  match source {
    :crowd => start.y - to.y
    :top => to.y - start.y
    :left => to.x - start.x
    :right => start.x - to.x
  }
}

// The harm is that copies are seen flying against their arrow. Whatever the hand does within 400 of
// its start, a throw doesn't come from where all the rest of it goes, unless it starts in the
// crowd.
pub proof fn no_throw_comes_from_ahead(throw: Gesture, crowd: Crowd) {
  require any spot in throw { squared_distance(throw[0], spot) >= 400 * 400 }

  spec source = source_of(throw, crowd)
  claim (source == :crowd and is_in_reach(throw[0], crowd)) or any spot in throw {
    squared_distance(throw[0], spot) >= 400 * 400 and moves_from(source, throw[0], spot) > 0
  }
}

// The two harms, as someone who's watching would put them. The first is that swings to opposite
// sides cancel out.
pub proof fn opposite_swoops_are_parted(throws: [Gesture], crowd: Crowd) {
  claim every stream in streams_of(throws, crowd) {
    every i in stream.members {
      every j in stream.members { not (swoops(throws[i], -1) and swoops(throws[j], 1)) }
    }
  }

  prove every throw in throws {
    if swoops(throw, -1) { side_of(throw) == some(:leftward) }
  }

  prove every throw in throws {
    if swoops(throw, 1) { side_of(throw) == some(:rightward) }
  }
}

// It swings well out to one side, and never far to the other.
spec fn swoops(throw: Gesture, side: Int) -> Bool {
  (any spot in throw { side * (spot.x - throw[0].x) >= 300 })
    and every spot in throw { side * (spot.x - throw[0].x) > -300 }
}

// The second is that tosses which go the same way aren't blended, because of where they land.
pub proof fn like_tosses_are_one_stream(throws: [Gesture], crowd: Crowd, side: Int) {
  require side == -1 or side == 1
  require every throw in throws { source_of(throw, crowd) == :crowd and climbs(throw) }
  require every throw in throws {
    every spot in throw { side * (spot.x - throw[0].x) > -300 }
  }

  claim streams_of(throws, crowd).size <= 1

  prove every a in throws {
    every b in throws { not must_part(a, b, crowd) }
  }

  spec streams = streams_of(throws, crowd)
  prove if streams.size > 1 { streams[1].members.has(streams[1].members[0]) }
}
