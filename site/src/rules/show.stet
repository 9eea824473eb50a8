// A show is the card's whole animation. Each flight is launched again in every loop, as it has been
// forever, so the first frame already has the copies that earlier loops left in the air.
import ./crowd { Crowd, is_off_card, is_out_of_sight, only_edges_hide_copies_in_front }
import ./pose { Look }
import ./space { Spot, card_width }
import ./track { Track, has_hidden_ends }

pub const frames_a_second = 60

pub data Flight { launch: Int, track: Track, look: Look = Look {}, is_in_front: Bool = false }

pub spec fn Flight.has_hidden_ends(self, crowd: Crowd) -> Bool {
  has_hidden_ends(@track, crowd.covering(@is_in_front))
}

// One copy in one frame: the index of its flight, and the frames since it was launched. A flight
// that outlasts the loop has several copies in the air at once.
pub data Sighting { flight: Int, age: Int }

// `length` is the number of frames in the loop.
pub type Show {
  pub readonly crowd: Crowd,
  pub readonly length: Size,
  pub readonly flights: List<Flight>,
}
  claim @length > 0
  claim every flight in @flights { flight.has_hidden_ends(@crowd) }

pub fn Show.new(take crowd: Crowd, length: Size) -> Show {
  require length > 0

  Show { crowd, length, flights: [] }
}

pub fn Show.add(edit self, take flights: List<Flight>) {
  proved require every flight in flights { flight.has_hidden_ends(@crowd) }

  @flights.append(flights)
}

// Whether an endless show would have this copy in the air at this frame.
spec fn is_in_flight(show: Show, seen: Sighting, frame: Int) -> Bool {
  0 <= seen.flight < show.flights.size
    and 0 <= seen.age < show.flights[seen.flight].track.spots.size
    and (frame - seen.age - show.flights[seen.flight].launch).floor_mod(show.length) == 0
}

// On each side of the crowd, copies are painted in the order of their flights, and then of their
// ages. Two that are in the air together keep that order from frame to frame, so neither pops out
// in front of the other.
spec fn is_behind(a: Sighting, b: Sighting) -> Bool {
  a.flight < b.flight or (a.flight == b.flight and a.age < b.age)
}

spec fn is_back_to_front(sightings: [Sighting]) -> Bool {
  every j in 0..sightings.size {
    every i in 0..j { is_behind(sightings[i], sightings[j]) }
  }
}

// The copies that are in flight at a frame, which may be any whole number.
pub fn Show.frame(self, frame: Int) -> List<Sighting> {
  claim every seen: Sighting { result.has(seen) == is_in_flight(self, seen, frame) }
  claim is_back_to_front(result)

  // None is listed twice, so the list's size is the number in flight.
  claim result.all_distinct(seen => seen)

  @sightings(frame.floor_mod(@length))
}

// This is given only the frame's place in the loop, so frames that are a loop apart can't differ.
fn Show.sightings(self, frame: Int) -> List<Sighting> {
  claim every seen: Sighting { result.has(seen) == is_in_flight(self, seen, frame) }
  claim is_back_to_front(result)

  var sightings = List<Sighting>()
  for index, flight in @flights {
    // The list has just the copies of the flights so far.
    invariant every seen: Sighting {
      sightings.has(seen) == (is_in_flight(self, seen, frame) and seen.flight < index)
    }

    var age = (frame - flight.launch).floor_mod(@length)
    while age < flight.track.spots.size {
      invariant age >= 0 and (frame - age - flight.launch).floor_mod(@length) == 0
      invariant every seen: Sighting {
        sightings.has(seen)
          == (is_in_flight(self, seen, frame)
            and (seen.flight < index or (seen.flight == index and seen.age < age)))
      }

      sightings.push(Sighting { flight: index, age })
      age += @length
    }
  }

  sightings
}

// The copies of one frame, on each side of the crowd.
pub data Layers { behind: List<Sighting>, in_front: List<Sighting> }

pub fn Show.layers(self, frame: Int) -> Layers {
  claim every seen: Sighting {
    result.behind.has(seen)
      == (is_in_flight(self, seen, frame) and not @flights[seen.flight].is_in_front)
  }

  claim every seen: Sighting {
    result.in_front.has(seen)
      == (is_in_flight(self, seen, frame) and @flights[seen.flight].is_in_front)
  }

  claim is_back_to_front(result.behind) and is_back_to_front(result.in_front)

  sightings = @frame(frame)
  Layers {
    behind: sightings.filter(seen => not @flights[seen.flight].is_in_front),
    in_front: sightings.filter(seen => @flights[seen.flight].is_in_front),
  }
}

pub fn Show.spot_of(self, seen: Sighting) -> Spot { @flights[seen.flight].track.spots[seen.age] }

// The crowd is no help to a copy that's in front of it, so all of its square has to be off the
// card.
spec fn is_hidden(show: Show, seen: Sighting) -> Bool {
  (at, reach) = (show.spot_of(seen), show.flights[seen.flight].track.reach)
  if show.flights[seen.flight].is_in_front {
    is_off_card(at, reach)
  } else {
    is_out_of_sight(show.crowd, at, reach)
  }
}

// This doesn't use a track's own limit, so that raising that can't quietly weaken the rule.
spec fn is_close(a: Spot, b: Spot) -> Bool {
  24 * (a.x - b.x).abs() <= card_width and 24 * (a.y - b.y).abs() <= card_width
}

pub proof fn the_frame_after_the_last_is_the_first(show: Show) {
  claim show.frame(show.length) == show.frame(0)
  claim show.frame(show.length).size == show.frame(0).size
}

// That alone would hold of any film that's cut off and started again. This says that there's no
// cut: from each frame that's played to the next, even from the last to the first, every copy just
// moves on a stride, unless it's out of sight.
pub proof fn copies_come_and_go_out_of_sight(show: Show, frame: Size, flight: Size, age: Size) {
  require frame < show.length

  spec before = show.frame(frame)
  spec after = show.frame((frame + 1) % show.length)
  spec seen = Sighting { flight, age }
  spec older = Sighting { flight, age: age + 1 }
  claim if before.has(seen) and not after.has(older) { is_hidden(show, seen) }
  claim if after.has(older) { before.has(seen) }
  claim if after.has(older) { is_close(show.spot_of(seen), show.spot_of(older)) }
  claim if after.has(seen) and age == 0 { is_hidden(show, seen) }

  if flight < show.flights.size and age < show.flights[flight].track.spots.size {
    only_edges_hide_copies_in_front(
      show.crowd,
      show.spot_of(seen),
      show.flights[flight].track.reach,
    )
  }
}
