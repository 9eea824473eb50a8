// Names a stream, for the list of throws.
import ./course { clear_drift, climbs, heads_to, side_of, slope_of }
import ./crowd { Crowd }
import ./gesture { Gesture }
import ./streams { Stream, streams_of }

table Direction  | label: Str {
  rightward      | "Rightward"
  leftward       | "Leftward"
  upward         | "Upward"
  downward       | "Downward"
  there_and_back | "There and back"
}

// `throws` are all those that were sorted into streams.
pub fn name_of(stream: Stream, throws: [Gesture]) -> Text {
  "{direction_of(stream, throws).label} {stream.source.label}"
}

fn direction_of(stream: Stream, throws: [Gesture]) -> Direction {
  require not stream.members.is_empty() and stream.members.all(i => 0 <= i < throws.size)

  claim never panics

  // No stream has throws to both sides.
  if stream.members.any(i => side_of(throws[i]) == some(:rightward)) { return :rightward }
  if stream.members.any(i => side_of(throws[i]) == some(:leftward)) { return :leftward }

  first = throws[stream.members[0]]
  drop = first[first.size - 1].y - first[0].y
  if drop <= -clear_drift { return :upward }

  has_climb = stream.members.any(i => slope_of(throws[i]) == some(:climbing))
  if drop >= clear_drift and not has_climb { :downward } else { :there_and_back }
}

pub proof fn streams_are_named_truly(throws: [Gesture], crowd: Crowd, stream: Stream) {
  require streams_of(throws, crowd).has(stream)

  spec direction = direction_of(stream, throws)
  spec first = throws[stream.members[0]]
  spec drop = first[first.size - 1].y - first[0].y
  spec goes_left = any i in stream.members { heads_to(throws[i], -1) }
  spec goes_right = any i in stream.members { heads_to(throws[i], 1) }
  spec goes_up = any i in stream.members { climbs(throws[i]) }
  claim (direction == :leftward) == goes_left
  claim (direction == :rightward) == goes_right
  claim (direction == :upward) == (drop <= -300 and not (goes_left or goes_right))
  claim (direction == :downward) == (drop >= 300 and not (goes_left or goes_right or goes_up))

  // The harm is that someone reads "Downward" while they watch its copies rise.
  claim if goes_up { not name_of(stream, throws).starts_with("Downward") }
}
