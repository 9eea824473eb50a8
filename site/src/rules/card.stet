// Everything that a person makes. The limits are on the types, so a card that's read from storage
// or from a link is held to them too.
import bytes { Bytes }
import json { Json }
import ./drawing { Drawing, is_on_pad }
import ./gesture { Gesture }
import ./space { Spot, is_near_card }
import ./throw { Throw }

pub const most_fountains = 5
pub const most_throws = 8
pub const most_crowd_spots = 120
pub const longest_name = 16
pub const longest_words = 60
pub const longest_distance = 1500
pub const distance_step = 50

// How a thing turns in the air, and what it does once its throw has run out.
pub table Motion | label: Str | hint: Str {
  tumble         | "Tumble"   | "Spins on the way up, and then rocks as it falls."
  twirl          | "Twirl"    | "Flips over and over, and sinks slowly."
  fly            | "Fly"      | "Flaps, and keeps going. Draw it facing right."
  float          | "Float"    | "Stays upright, and rises away."
}

pub fn Motion.falls(self) -> Bool { self is :tumble | :twirl }

// Where along the crowd, or their edge, a thing's copies start.
pub table Launch | label: Str {
  all_along      | "All along"
  near_throws    | "Near my throws"
}

pub type Sky = noon | sunset | blossom | night

pub type Name = Text where it.char_count() <= longest_name
pub type Words = Text where it.char_count() <= longest_words
pub type Throws = List<Throw> where it.size <= most_throws
pub type Scribble = Gesture where it.all(is_on_pad)
pub type CrowdLine = List<Spot> where it.size <= most_crowd_spots and it.all(is_near_card)
pub type Rate = Int where 1 <= it <= 30
pub type Reach = Int where 20 <= it <= 320
pub type Speed = Int where 30 <= it <= 150
pub type Percent = Int where 0 <= it <= 100
pub type Seconds = Int where 2 <= it <= 8
pub type Distance = Int where 0 <= it <= longest_distance and it % distance_step == 0

// One thing, and all the ways that it's thrown. `rate` is in copies a second, `reach` is half the
// size of the largest copy, and `speed` is a percentage of the hand's. `distance` is how near is
// near its throws, and is kept while it launches all along. `is_in_front` puts it before the crowd.
pub data Fountain {
  name: Name,
  drawing: Drawing = [],
  throws: Throws = [],
  flutter: Scribble? = none,
  motion: Motion = :tumble,
  rate: Rate = 8,
  reach: Reach = 150,
  speed: Speed = 70,
  variety: Percent = 40,
  launch: Launch = :all_along,
  distance: Distance = 300,
  is_in_front: Bool = false,
}

pub Fountain is Json, Bytes {
  version = 2
  fn upgrade(take older: FountainV1) -> Fountain {
    claim result.launch == :all_along and result.throws.size == older.throws.size
    claim not result.is_in_front
    claim every i, path in older.throws {
      result.throws[i].path == path and result.throws[i].beats == path.size - 1
    }

    Fountain {
      name: older.name,
      drawing: older.drawing,
      throws: older.throws.map(path => Throw(path)),
      flutter: older.flutter,
      motion: older.motion,
      rate: older.rate,
      reach: older.reach,
      speed: older.speed,
      variety: older.variety,
      launch: :all_along,
    }
  }
}

// Older cards and links have this, in which a throw is only its path.
data FountainV1 {
  name: Name,
  drawing: Drawing = [],
  throws: Paths = [],
  flutter: Scribble? = none,
  motion: Motion = :tumble,
  rate: Rate = 8,
  reach: Reach = 150,
  speed: Speed = 70,
  variety: Percent = 40,
}

pub FountainV1 is Json, Bytes

type Paths = List<Gesture> where it.size <= most_throws

// Throws are sorted into streams by these alone.
pub fn Fountain.paths(self) -> List<Gesture> { @throws.map(throw => throw.path) }

pub fn Fountain.title(self) -> Text {
  if @name.is_blank() { "Unnamed" } else { @name }
}

pub type Fountains = List<Fountain> where 1 <= it.size <= most_fountains

// On each side of the crowd, earlier fountains fly in front of later ones.
pub data Card {
  greeting: Words = "",
  message: Words = "",
  sky: Sky = :sunset,
  seconds: Seconds = 5,
  crowd_line: CrowdLine = [],
  fountains: Fountains,
}

pub Card is Json, Bytes { is_saved = true }
