// A track is where one copy is in each frame of its flight. Any code may propose a route, and this
// file makes it safe to show.
import ./crowd { Crowd, is_out_of_sight }
import ./space { Spot, card_height }

// The farthest that a copy moves across or down in one frame. A longer jump would look as if it had
// vanished from one place and appeared in another.
pub const longest_stride = 200

// How far a copy drops in each frame, if its route leaves it in sight.
const drop_stride = 24

spec fn is_one_stride(from: Spot, to: Spot) -> Bool {
  (to.x - from.x).abs() <= longest_stride and (to.y - from.y).abs() <= longest_stride
}

spec fn is_unbroken(spots: [Spot]) -> Bool {
  every i in 1..spots.size { is_one_stride(spots[i - 1], spots[i]) }
}

// `reach` is how far the copy's picture extends from its center.
pub type Track { pub readonly spots: List<Spot>, pub readonly reach: Size }
  claim @spots.size >= 1
  claim is_unbroken(@spots)

pub spec fn has_hidden_ends(track: Track, crowd: Crowd) -> Bool {
  is_out_of_sight(crowd, track.spots[0], track.reach)
    and is_out_of_sight(crowd, track.spots[track.spots.size - 1], track.reach)
}

// Follows the route, which has a spot for each frame. An end that's in sight is carried on down
// until it's hidden, and a jump is spread over several frames.
pub fn Track.along(route: [Spot], reach: Size, crowd: Crowd) -> Track {
  require route.size >= 1

  claim result.reach == reach and has_hidden_ends(result, crowd)
  claim every spot in route { result.spots.has(spot) }

  // A route that's already safe keeps its shape and its timing.
  spec is_safe = is_unbroken(route)
    and is_out_of_sight(crowd, route[0], reach)
    and is_out_of_sight(crowd, route[route.size - 1], reach)
  claim if is_safe { result.spots == route }

  claim terminates

  var spots: List<Spot> = [hidden_below(route[0], reach, crowd)]
  for i, spot in route {
    invariant if is_safe { spots == route[..max(i, 1)] }

    if i > 0 or spots[0] != spot { stride_to(edit spots, spot) }
  }

  while not crowd.hides(spots[spots.size - 1], reach) {
    decreases card_height + reach - spots[spots.size - 1].y

    spots.push(dropped(spots[spots.size - 1]))
  }

  Track { spots, reach }
}

fn dropped(spot: Spot) -> Spot { Spot { ..spot, y: spot.y + drop_stride } }

fn hidden_below(start: Spot, reach: Size, crowd: Crowd) -> Spot {
  claim is_out_of_sight(crowd, result, reach)
  claim if is_out_of_sight(crowd, start, reach) { result == start }

  var spot = start
  while not crowd.hides(spot, reach) {
    decreases card_height + reach - spot.y

    spot = dropped(spot)
  }

  spot
}

// Adds at least one frame, so a copy that hovers still takes its time.
fn stride_to(edit spots: List<Spot>, goal: Spot) {
  require spots.size >= 1

  claim if is_unbroken(old spots) { is_unbroken(spots) }
  claim spots.size > old spots.size and spots[spots.size - 1] == goal
  claim if is_one_stride(old spots[spots.size - 1], goal) { spots.size == old spots.size + 1 }
  claim every i in 0..old spots.size { spots[i] == (old spots)[i] }

  var at = spots[spots.size - 1]
  loop {
    decreases (goal.x - at.x).abs() + (goal.y - at.y).abs()

    at.x += (goal.x - at.x).clamp(-longest_stride, longest_stride)
    at.y += (goal.y - at.y).clamp(-longest_stride, longest_stride)
    spots.push(at)
    if at == goal { return }
  }
}
