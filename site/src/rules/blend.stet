// Makes a new throw, at any place, out of the drawn throws that start nearest to it.
import ./crowd { Crowd }
import ./gesture { point_along }
import ./source { Source }
import ./space { Point, point }
import ./throw { Throw }

const most_blended = 3

// `throw` is an index, and the weights of a blend's shares add up to 1.
pub data Share { throw: Int, weight: F64 }

// They name three different throws, or all of them if there are fewer.
spec fn are_shares_of(shares: [Share], throws: Int) -> Bool {
  shares.size == min(throws, 3)
    and shares.all_distinct(share => share.throw)
    and every share in shares { 0 <= share.throw < throws }
}

pub spec fn are_in_range(distances: [F64]) -> Bool {
  every distance in distances { 0.0 <= distance <= 1e6 }
}

// Weighs the nearest throws by the inverse square of their distances, so a copy that starts where a
// throw did follows that throw.
pub fn nearest_shares(distances: [F64]) -> List<Share> {
  claim are_shares_of(result, distances.size)
  claim if distances.size > 0 and are_in_range(distances) { make_a_whole(result) }

  var shares = List.filled_by(distances.size, throw => {
    Share { throw, weight: 1.0 / (1.0 + distances[throw] * distances[throw]) }
  })

  shares.sort_with((a, b) => a.weight > b.weight)
  shares.truncate(min(shares.size, most_blended))
  total = shares.sum(share => share.weight)
  scaled = shares.map(share => Share { ..share, weight: share.weight / total })
  prove if distances.size > 0 and are_in_range(distances) { make_a_whole(scaled) } by {
    prove every share in shares { 1e-13 <= share.weight <= 1.0 }
    prove total == weight_at(shares, 0) + weight_at(shares, 1) + weight_at(shares, 2) by {
      cases shares.size
    }

    parts_of_a_total(weight_at(shares, 0), weight_at(shares, 1), weight_at(shares, 2), total)
    prove make_a_whole(scaled) by { cases shares.size }
  }

  scaled
}

// With such weights, a blend is an average of its throws: none is run backward, and the whole is
// neither shrunk nor swollen.
spec fn make_a_whole(shares: [Share]) -> Bool {
  (a, b, c) = (weight_at(shares, 0), weight_at(shares, 1), weight_at(shares, 2))
  a >= 0.0 and b >= 0.0 and c >= 0.0 and (a + b + c - 1.0).abs() <= 1e-9
}

spec fn weight_at(shares: [Share], i: Size) -> F64 {
  if i < shares.size { shares[i].weight } else { 0.0 }
}

proof fn parts_of_a_total(a: F64, b: F64, c: F64, total: F64) {
  require 1e-13 <= a <= 1.0, 0.0 <= b <= 1.0, 0.0 <= c <= 1.0, total == a + b + c

  claim a / total >= 0.0 and b / total >= 0.0 and c / total >= 0.0
  claim (a / total + b / total + c / total - 1.0).abs() <= 1e-9
}

pub fn blended_seconds(throws: [Throw], shares: [Share]) -> F64 {
  shares.sum(share => throws[share.throw].seconds() * share.weight)
}

// How far the blend has moved after this fraction of its time. Throws are matched by time and not
// by distance, so it hurries and lingers where they do.
pub fn blended_move(throws: [Throw], shares: [Share], fraction: F64) -> Point {
  var move = point(0.0, 0.0)
  for share in shares {
    throw = throws[share.throw]
    move += (point_along(throw.path, fraction) - throw.path[0].to_point()) * share.weight
  }

  move
}

// One blend of some throws, multiplied by `scale` and spread over `frames` frames.
pub data Toss { shares: List<Share>, start: Point, scale: F64, frames: Size }

// Without the limits on its scale, it could stand still, or go the opposite way to its throws.
pub spec fn Toss.is_average_of(self, throws: [Throw]) -> Bool {
  are_shares_of(@shares, throws.size) and make_a_whole(@shares) and 0.74 <= @scale <= 1.26
}

pub spec fn Toss.starts_at(self, place: Int, source: Source) -> Bool {
  identical(if source is :crowd | :top { @start.x } else { @start.y }, F64(place))
}

pub fn Toss.path(self, throws: [Throw]) -> List<Point> {
  List.filled_by(@frames + 1, frame => {
    @start + blended_move(throws, @shares, F64(frame) / F64(@frames)) * @scale
  })
}

// A copy from the crowd starts as far above the crowd as its throws did, however uneven that is.
pub fn blended_start(
  throws: [Throw],
  shares: [Share],
  source: Source,
  place: Int,
  crowd: Crowd,
) -> Point {
  depth = shares.sum(share => {
    start = throws[share.throw].path[0]
    share.weight * F64(match source {
      :crowd => start.y - crowd.top_at(start.x) + crowd.top_at(place)
      :top => start.y
      :left | :right => start.x
    })
  })

  if source is :crowd | :top { point(F64(place), depth) } else { point(depth, F64(place)) }
}
