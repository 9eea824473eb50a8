// Sorts throws into streams. Only the throws of one stream are ever blended, since the average of
// two opposing throws goes nowhere.
import ./course {
  Course, can_blend, climbs, course_of, courses_follow_the_rule, must_part, side_of,
}
import ./crowd { Crowd }
import ./gesture { Gesture }
import ./source { Source, source_of }

// Gives the number of each throw's stream. A throw joins the first stream that it can.
pub fn stream_numbers(courses: [Course]) -> List<Size> {
  claim result.size == courses.size
  claim every i, a in courses {
    every j, b in courses {
      if result[i] == result[j] { can_blend(a, b) }
    }
  }

  // Throws aren't kept apart for no reason: each earlier stream has one that this can't blend with.
  claim every i, course in courses {
    every stream in 0..result[i] {
      any j in 0..i { result[j] == stream and not can_blend(course, courses[j]) }
    }
  }

  var numbers = List<Size>()
  for course in courses {
    var stream: Size = 0
    while has_rival(course, stream, courses, numbers) { stream += 1 }

    numbers.push(stream)
  }

  numbers
}

fn has_rival(course: Course, stream: Size, courses: [Course], numbers: [Size]) -> Bool {
  require numbers.size <= courses.size

  claim result
    == any j in 0..numbers.size { numbers[j] == stream and not can_blend(course, courses[j]) }

  for j, number in numbers {
    if number == stream and not can_blend(course, courses[j]) { return true }
  }

  false
}

// `members` has the indexes of the stream's throws, which all come from `source`.
pub data Stream { source: Source, members: List<Int> }

pub fn streams_of(throws: [Gesture], crowd: Crowd) -> List<Stream> {
  claim every stream in result {
    every i in stream.members { 0 <= i < throws.size }
  }

  claim every i in 0..throws.size {
    any stream in result { stream.members.has(i) }
  }

  // No throw is in two streams, or twice in one, where it would count double.
  claim every m, a in result {
    every n, b in result {
      every i in a.members { m == n or not b.members.has(i) }
    }
  }

  claim every stream in result { is_rising(stream.members) }
  claim result.sum(stream => stream.members.size) == throws.size
  claim every stream in result { not stream.members.is_empty() }
  claim every stream in result {
    every i in stream.members { source_of(throws[i], crowd) == stream.source }
  }

  claim every stream in result {
    every i in stream.members {
      every j in stream.members { not must_part(throws[i], throws[j], crowd) }
    }
  }

  // Each stream that a throw passed over already had one that it had to be parted from.
  claim every number, stream in result {
    every i in stream.members {
      every earlier in 0..number {
        any j in result[earlier].members { j < i and must_part(throws[i], throws[j], crowd) }
      }
    }
  }

  courses = throws.map(throw => course_of(throw, crowd))
  prove every i, a in throws {
    every j, b in throws {
      can_blend(courses[i], courses[j]) == not must_part(a, b, crowd)
    }
  } by {
    courses_follow_the_rule(a, b, crowd)
  }

  numbers = stream_numbers(courses)
  var streams = List<Stream>()
  for i, number in numbers {
    invariant every n, stream in streams {
      every j in stream.members { 0 <= j < i and numbers[j] == n }
    }

    invariant every stream in streams { is_rising(stream.members) }
    invariant streams.sum(stream => stream.members.size) == i
    invariant every j in 0..i {
      numbers[j] < streams.size and streams[numbers[j]].members.has(j)
    }

    invariant every stream in streams {
      any j in stream.members { stream.source == courses[j].source }
    }

    if number == streams.size {
      streams.push(Stream { source: courses[i].source, members: [] })
    }

    streams[number].members.push(i)
  }

  // This is why each throw passed over the streams before its own.
  prove every i in 0..throws.size {
    every earlier in 0..numbers[i] {
      any j in 0..i {
        numbers[j] == earlier and must_part(throws[i], throws[j], crowd)
      }
    }
  }

  streams
}

spec fn is_rising(numbers: [Int]) -> Bool {
  every j in 0..numbers.size {
    every i in 0..j { numbers[i] < numbers[j] }
  }
}

// The two harms, as someone who's watching would put them. The first is that swings to opposite
// sides cancel out.
pub proof fn opposite_swoops_are_parted(throws: [Gesture], crowd: Crowd) {
  claim every stream in streams_of(throws, crowd) {
    every i in stream.members {
      every j in stream.members { not (swoops(throws[i], -1) and swoops(throws[j], 1)) }
    }
  }

  prove every throw in throws {
    if swoops(throw, -1) { side_of(throw) == some(:leftward) }
  }

  prove every throw in throws {
    if swoops(throw, 1) { side_of(throw) == some(:rightward) }
  }
}

// It swings well out to one side, and never far to the other.
spec fn swoops(throw: Gesture, side: Int) -> Bool {
  (any spot in throw { side * (spot.x - throw[0].x) >= 300 })
    and every spot in throw { side * (spot.x - throw[0].x) > -300 }
}

// The second is that tosses which go the same way aren't blended, because of where they land.
pub proof fn like_tosses_are_one_stream(throws: [Gesture], crowd: Crowd, side: Int) {
  require side == -1 or side == 1
  require every throw in throws { source_of(throw, crowd) == :crowd and climbs(throw) }
  require every throw in throws {
    every spot in throw { side * (spot.x - throw[0].x) > -300 }
  }

  claim streams_of(throws, crowd).size <= 1

  prove every a in throws {
    every b in throws { not must_part(a, b, crowd) }
  }

  spec streams = streams_of(throws, crowd)
  prove if streams.size > 1 { streams[1].members.has(streams[1].members[0]) }
}
