// A throw is a gesture that's flown in a time of its own.
import ./gesture { Gesture, beats_a_second, most_beats, seconds_of }

pub type Beats = Int where 1 <= it <= most_beats

// The path's spots are spread evenly over `beats`, however many there are of each. So a new time
// never needs the path to be sampled again, which would wear its shape away.
pub data Throw { path: Gesture, beats: Beats }

// It takes as long as the hand did.
pub fn Throw.new(take path: Gesture) -> Throw {
  claim result.path == path and identical(result.seconds(), seconds_of(path))

  Throw { beats: path.size - 1, path }
}

pub fn Throw.seconds(self) -> F64 { F64(@beats) / F64(beats_a_second) }
