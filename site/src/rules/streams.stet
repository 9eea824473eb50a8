// Sorts throws into streams. Only the throws of one stream are ever blended, since the average of
// two opposing throws goes nowhere.
import ./crowd { Crowd }
import ./gesture { Gesture }
import ./source { Source, source_of }

pub type Side = leftward | rightward
pub type Slope = climbing | diving

// `across` and `down` are how far a throw's end is from its start. Its side and its slope depend on
// all of it, since a hand may let go anywhere.
pub data Course { source: Source, side: Side?, slope: Slope?, across: Int, down: Int }

// A throw has to get at least this far from its start, in some direction, to be heading that way.
pub const clear_drift = 300

pub fn course_of(throw: Gesture, crowd: Crowd) -> Course {
  (start, end) = (throw[0], throw[throw.size - 1])
  Course {
    source: source_of(throw, crowd),
    side: side_of(throw),
    slope: slope_of(throw),
    across: end.x - start.x,
    down: end.y - start.y,
  }
}

fn side_of(throw: Gesture) -> Side? {
  claim (result == some(:leftward)) == heads_to(throw, -1)
  claim (result == some(:rightward)) == heads_to(throw, 1)
  claim (result is none) == every spot in throw { (spot.x - throw[0].x).abs() < 300 }

  // In a tie, `max_by` gives the first.
  farthest = try throw.max_by(spot => (spot.x - throw[0].x).abs())
  swing = farthest.x - throw[0].x
  if swing <= -clear_drift { return :leftward }
  if swing >= clear_drift { return :rightward }

  none
}

fn slope_of(throw: Gesture) -> Slope? {
  if throw.any(spot => throw[0].y - spot.y >= clear_drift) { return :climbing }
  if throw.any(spot => spot.y - throw[0].y >= clear_drift) { return :diving }

  none
}

// A climb and a dive don't oppose if both mostly go the same way, as two birds' paths might.
fn are_opposed(a: Course, b: Course) -> Bool {
  are_opposite(a.side, b.side)
    or (are_opposite(a.slope, b.slope) and a.across * b.across + a.down * b.down < 0)
}

fn are_opposite<T: Equal>(a: T?, b: T?) -> Bool { a is not none and b is not none and a != b }

fn can_blend(a: Course, b: Course) -> Bool { a.source == b.source and not are_opposed(a, b) }

// Gives the number of each throw's stream. A throw joins the first stream that it can.
pub fn stream_numbers(courses: [Course]) -> List<Size> {
  claim result.size == courses.size
  claim every i, a in courses {
    every j, b in courses {
      if result[i] == result[j] { can_blend(a, b) }
    }
  }

  // Throws aren't kept apart for no reason: each earlier stream has one that this can't blend with.
  claim every i, course in courses {
    every stream in 0..result[i] {
      any j in 0..i { result[j] == stream and not can_blend(course, courses[j]) }
    }
  }

  var numbers = List<Size>()
  for course in courses {
    var stream: Size = 0
    while has_rival(course, stream, courses, numbers) { stream += 1 }

    numbers.push(stream)
  }

  numbers
}

fn has_rival(course: Course, stream: Size, courses: [Course], numbers: [Size]) -> Bool {
  require numbers.size <= courses.size

  claim result
    == any j in 0..numbers.size { numbers[j] == stream and not can_blend(course, courses[j]) }

  for j, number in numbers {
    if number == stream and not can_blend(course, courses[j]) { return true }
  }

  false
}

// `members` has the indexes of the stream's throws. `course` is that of the throw that it's named
// for, which is the first that has a side, or else the very first. `has_climb` is true if any of
// its throws climbs.
pub data Stream { course: Course, members: List<Int>, has_climb: Bool = false }

pub fn streams_of(throws: [Gesture], crowd: Crowd) -> List<Stream> {
  claim every stream in result {
    every i in stream.members { 0 <= i < throws.size }
  }

  claim every i in 0..throws.size {
    any stream in result { stream.members.has(i) }
  }

  // No throw is in two streams, or twice in one, where it would count double.
  claim every m, a in result {
    every n, b in result {
      every i in a.members { m == n or not b.members.has(i) }
    }
  }

  claim every stream in result { is_rising(stream.members) }
  claim result.sum(stream => stream.members.size) == throws.size
  claim every stream in result { not stream.members.is_empty() }
  claim every stream in result {
    every i in stream.members { source_of(throws[i], crowd) == stream.course.source }
  }

  claim every stream in result {
    every i in stream.members {
      every j in stream.members { not must_part(throws[i], throws[j], crowd) }
    }
  }

  // Each stream that a throw passed over already had one that it had to be parted from.
  claim every number, stream in result {
    every i in stream.members {
      every earlier in 0..number {
        any j in result[earlier].members { j < i and must_part(throws[i], throws[j], crowd) }
      }
    }
  }

  // A stream is named for a side just if one of its throws heads there.
  claim every stream in result {
    (stream.course.side == some(:leftward)) == (any i in stream.members { heads_to(throws[i], -1) })
      and (stream.course.side == some(:rightward))
        == (any i in stream.members { heads_to(throws[i], 1) })
  }

  claim every stream in result {
    stream.course.side is not none or stream.course == course_of(throws[stream.members[0]], crowd)
  }

  claim every stream in result {
    stream.has_climb == any i in stream.members { climbs(throws[i]) }
  }

  courses = throws.map(throw => course_of(throw, crowd))
  prove every i, a in throws {
    every j, b in throws {
      can_blend(courses[i], courses[j]) == not must_part(a, b, crowd)
    }
  } by {
    courses_follow_the_rule(a, b, crowd)
  }

  numbers = stream_numbers(courses)
  var streams = List<Stream>()
  for i, number in numbers {
    invariant every n, stream in streams {
      every j in stream.members { 0 <= j < i and numbers[j] == n }
    }

    invariant every stream in streams { is_rising(stream.members) }
    invariant streams.sum(stream => stream.members.size) == i
    invariant every j in 0..i {
      numbers[j] < streams.size and streams[numbers[j]].members.has(j)
    }

    invariant every stream in streams {
      any j in stream.members { stream.course == courses[j] }
    }

    invariant every j in 0..i {
      courses[j].side is none or streams[numbers[j]].course.side == courses[j].side
    }

    invariant every stream in streams {
      stream.course.side is not none or stream.course == courses[stream.members[0]]
    }

    invariant every stream in streams {
      stream.has_climb == any j in stream.members { courses[j].slope == some(:climbing) }
    }

    if number == streams.size { streams.push(Stream { course: courses[i], members: [] }) }
    edit stream = streams[number]
    stream.members.push(i)
    if stream.course.side is none and courses[i].side is not none { stream.course = courses[i] }
    if courses[i].slope == some(:climbing) { stream.has_climb = true }
  }

  // This is why each throw passed over the streams before its own.
  prove every i in 0..throws.size {
    every earlier in 0..numbers[i] {
      any j in 0..i {
        numbers[j] == earlier and must_part(throws[i], throws[j], crowd)
      }
    }
  }

  streams
}

spec fn is_rising(numbers: [Int]) -> Bool {
  every j in 0..numbers.size {
    every i in 0..j { numbers[i] < numbers[j] }
  }
}

table Direction  | label: Str {
  rightward      | "Rightward"
  leftward       | "Leftward"
  upward         | "Upward"
  downward       | "Downward"
  there_and_back | "There and back"
}

fn Stream.direction(self) -> Direction {
  if @course.side == some(:rightward) { return :rightward }
  if @course.side == some(:leftward) { return :leftward }
  if @course.down <= -clear_drift { return :upward }
  if @course.down >= clear_drift and not @has_climb { return :downward }

  :there_and_back
}

pub fn Stream.description(self) -> Text { "{@direction().label} {@course.source.label}" }

pub proof fn streams_are_named_truly(throws: [Gesture], crowd: Crowd, stream: Stream) {
  require streams_of(throws, crowd).has(stream)

  spec first = throws[stream.members[0]]
  spec drop = first[first.size - 1].y - first[0].y
  spec goes_left = any i in stream.members { heads_to(throws[i], -1) }
  spec goes_right = any i in stream.members { heads_to(throws[i], 1) }
  spec goes_up = any i in stream.members { climbs(throws[i]) }
  claim (stream.direction() == :leftward) == goes_left
  claim (stream.direction() == :rightward) == goes_right
  claim (stream.direction() == :upward) == (drop <= -300 and not (goes_left or goes_right))
  claim (stream.direction() == :downward)
    == (drop >= 300 and not (goes_left or goes_right or goes_up))

  // The harm is that someone reads "Downward" while they watch its copies rise.
  claim if goes_up { not stream.description().starts_with("Downward") }
}

// The rule in README.md, stated of the throws themselves. `side` is -1 for left and 1 for right.
spec fn heads_to(throw: Gesture, side: Int) -> Bool {
  any i, farthest in throw {
    side * (farthest.x - throw[0].x) >= 300 and every j, spot in throw {
      (spot.x - throw[0].x).abs() < (farthest.x - throw[0].x).abs()
        or ((spot.x - throw[0].x).abs() == (farthest.x - throw[0].x).abs() and j >= i)
    }
  }
}

spec fn climbs(throw: Gesture) -> Bool {
  any spot in throw { spot.y <= throw[0].y - 300 }
}

spec fn dives(throw: Gesture) -> Bool {
  not climbs(throw) and any spot in throw { spot.y >= throw[0].y + 300 }
}

spec fn are_over_a_right_angle_apart(a: Gesture, b: Gesture) -> Bool {
  (a_end, b_end) = (a[a.size - 1], b[b.size - 1])
  (a_end.x - a[0].x) * (b_end.x - b[0].x) + (a_end.y - a[0].y) * (b_end.y - b[0].y) < 0
}

pub spec fn oppose(a: Gesture, b: Gesture) -> Bool {
  opaque

  (heads_to(a, -1) and heads_to(b, 1))
    or (heads_to(a, 1) and heads_to(b, -1))
    or (((climbs(a) and dives(b)) or (dives(a) and climbs(b)))
      and are_over_a_right_angle_apart(a, b))
}

spec fn must_part(a: Gesture, b: Gesture, crowd: Crowd) -> Bool {
  oppose(a, b) or source_of(a, crowd) != source_of(b, crowd)
}

proof fn courses_follow_the_rule(a: Gesture, b: Gesture, crowd: Crowd) {
  claim can_blend(course_of(a, crowd), course_of(b, crowd)) == not must_part(a, b, crowd)
}

// The two harms, as someone who's watching would put them. The first is that swings to opposite
// sides cancel out.
pub proof fn opposite_swoops_are_parted(throws: [Gesture], crowd: Crowd) {
  claim every stream in streams_of(throws, crowd) {
    every i in stream.members {
      every j in stream.members { not (swoops(throws[i], -1) and swoops(throws[j], 1)) }
    }
  }

  prove every throw in throws {
    if swoops(throw, -1) { side_of(throw) == some(:leftward) }
  }

  prove every throw in throws {
    if swoops(throw, 1) { side_of(throw) == some(:rightward) }
  }
}

// It swings well out to one side, and never far to the other.
spec fn swoops(throw: Gesture, side: Int) -> Bool {
  (any spot in throw { side * (spot.x - throw[0].x) >= 300 })
    and every spot in throw { side * (spot.x - throw[0].x) > -300 }
}

// The second is that tosses which go the same way aren't blended, because of where they land.
pub proof fn like_tosses_are_one_stream(throws: [Gesture], crowd: Crowd, side: Int) {
  require side == -1 or side == 1
  require every throw in throws { source_of(throw, crowd) == :crowd and climbs(throw) }
  require every throw in throws {
    every spot in throw { side * (spot.x - throw[0].x) > -300 }
  }

  claim streams_of(throws, crowd).size <= 1

  prove every a in throws {
    every b in throws { not must_part(a, b, crowd) }
  }

  spec streams = streams_of(throws, crowd)
  prove if streams.size > 1 { streams[1].members.has(streams[1].members[0]) }
}
