// Sorts throws into streams. Only the throws of one stream are ever blended, since the average of
// two opposing throws goes nowhere.
import ./crowd { Crowd }
import ./gesture { Gesture, point_along }
import ./space { Point, card_width, point }

// Where a throw's copies come from, and the direction that leads back there.
pub table Source | label: Str       | back_x: F64 | back_y: F64 {
  crowd          | "from the crowd" | 0.0         | 1.0
  top            | "from above"     | 0.0         | -1.0
  left           | "from the left"  | -1.0        | 0.0
  right          | "from the right" | 1.0         | 0.0
}

pub fn Source.way_back(self) -> Point { point(@back_x, @back_y) }

// `across` and `down` are how far a throw's end is from its start.
pub data Course { source: Source, across: Int, down: Int }

// A throw that ends at least this far to one side is heading that way.
pub const clear_drift = 300

// A throw that starts within this distance above the crowd is thrown by someone in it.
const arm_reach = 350

pub fn course_of(throw: Gesture, crowd: Crowd) -> Course {
  (start, end) = (throw[0], throw[throw.size - 1])
  Course { source: source_of(throw, crowd), across: end.x - start.x, down: end.y - start.y }
}

// Nothing may appear in midair, so a throw that starts there is traced straight back to whatever it
// would meet first.
fn source_of(throw: Gesture, crowd: Crowd) -> Source {
  start = throw[0]
  height = crowd.top_at(start.x) - start.y
  heading = point_along(throw, 0.2) - start.to_point()
  if height <= arm_reach and crowd.left - arm_reach <= start.x <= crowd.right + arm_reach {
    return :crowd
  }

  ways = [
    (Source.crowd, height),
    (Source.top, start.y),
    (Source.left, start.x),
    (Source.right, card_width - start.x),
  ]

  var nearest = Source.crowd, soonest = F64.infinity()
  for (source, gap) in ways {
    speed = -heading.dot(source.way_back())
    if speed > 0.0 and F64(gap) / speed < soonest {
      (nearest, soonest) = (source, F64(gap) / speed)
    }
  }

  nearest
}

// Two throws oppose if they're more than a right angle apart, or if one goes left and the other
// goes right, however high they both climb.
fn are_opposed(a: Course, b: Course) -> Bool {
  a.across * b.across + a.down * b.down < 0
    or (min(a.across, b.across) <= -clear_drift and max(a.across, b.across) >= clear_drift)
}

fn can_blend(a: Course, b: Course) -> Bool { a.source == b.source and not are_opposed(a, b) }

// Gives the number of each throw's stream. A throw joins the first stream that it can.
pub fn stream_numbers(courses: [Course]) -> List<Size> {
  claim result.size == courses.size
  claim every i, a in courses {
    every j, b in courses {
      if result[i] == result[j] { can_blend(a, b) }
    }
  }

  // These say the same from the side of someone who's watching, without the helpers above.
  claim every i, a in courses {
    every j, b in courses {
      if a.across <= -300 and b.across >= 300 { result[i] != result[j] }
    }
  }

  claim every i, a in courses {
    every j, b in courses {
      if a.across * b.across + a.down * b.down < 0 { result[i] != result[j] }
    }
  }

  // Throws aren't kept apart for no reason: each earlier stream has one that this can't blend with.
  claim every i, course in courses {
    every stream in 0..result[i] {
      any j in 0..i { result[j] == stream and not can_blend(course, courses[j]) }
    }
  }

  var numbers = List<Size>()
  for course in courses {
    var stream: Size = 0
    while has_rival(course, stream, courses, numbers) { stream += 1 }

    numbers.push(stream)
  }

  numbers
}

fn has_rival(course: Course, stream: Size, courses: [Course], numbers: [Size]) -> Bool {
  require numbers.size <= courses.size

  claim result
    == any j in 0..numbers.size { numbers[j] == stream and not can_blend(course, courses[j]) }

  for j, number in numbers {
    if number == stream and not can_blend(course, courses[j]) { return true }
  }

  false
}

// `members` has the indexes of the stream's throws, and `course` is that of the first.
pub data Stream { course: Course, members: List<Int> }

pub fn streams_of(throws: [Gesture], crowd: Crowd) -> List<Stream> {
  courses = throws.map(throw => course_of(throw, crowd))
  var streams = List<Stream>()
  for i, number in stream_numbers(courses) {
    if number == streams.size { streams.push(Stream { course: courses[i], members: [] }) }
    streams[number].members.push(i)
  }

  streams
}

pub fn Course.description(self) -> Text {
  direction = if @across >= clear_drift {
    "Rightward"
  } else if @across <= -clear_drift {
    "Leftward"
  } else if @down <= -clear_drift {
    "Upward"
  } else if @down >= clear_drift {
    "Downward"
  } else {
    "There and back"
  }

  "{direction} {@source.label}"
}
