// The edits to a throw that's already drawn.
import ./card { Fountain }
import ./gesture { beats_a_second }
import ./space { Spot, card_height, card_margin, card_width }
import ./throw { Throw }

pub const fewest_tenths = 4
pub const most_tenths = 60

// A throw's time, in tenths of a second.
pub type Tenths = Int where fewest_tenths <= it <= most_tenths

pub fn move_throw(edit fountain: Fountain, index: Size, across: Int, down: Int) {
  require index < fountain.throws.size

  spec before = old fountain.throws[index]
  claim keeps_the_rest(old fountain, fountain, index)
  claim has_same_shape(before.path, fountain.throws[index].path)
  claim fountain.throws[index].beats == before.beats
  claim goes_until_stopped(
    fountain.throws[index].path.map(it => it.x),
    before.path[0].x,
    across,
    5400,
  )
  claim goes_until_stopped(
    fountain.throws[index].path.map(it => it.y),
    before.path[0].y,
    down,
    3600,
  )

  path = fountain.throws[index].path
  x = allowed_shift(path.map(spot => spot.x), across, card_width)
  y = allowed_shift(path.map(spot => spot.y), down, card_height)
  fountain.throws[index].path = path.map(spot => Spot { x: spot.x + x, y: spot.y + y })
}

// As much of the shift as keeps all these positions near a card of this length.
fn allowed_shift(positions: [Int], wanted: Int, length: Int) -> Int {
  least = positions.min() else panic("a throw has spots")
  most = positions.max() else panic("a throw has spots")
  wanted.clamp(-card_margin - least, length + card_margin - most)
}

pub fn retime_throw(edit fountain: Fountain, index: Size, tenths: Tenths) {
  require index < fountain.throws.size

  claim keeps_the_rest(old fountain, fountain, index)
  claim fountain.throws[index].path == old fountain.throws[index].path
  claim 10 * fountain.throws[index].beats == tenths * beats_a_second

  fountain.throws[index].beats = tenths * beats_a_second / 10
}

pub fn mirror_of(throw: Throw) -> Throw {
  claim result.beats == throw.beats and result.path.size == throw.path.size
  claim every i, spot in throw.path {
    result.path[i].x - 2400 == 2400 - spot.x and result.path[i].y == spot.y
  }

  Throw { ..throw, path: throw.path.map(spot => Spot { ..spot, x: card_width - spot.x }) }
}

// The other throws keep their numbers, paths and times, and the thing keeps its settings.
spec fn keeps_the_rest(before: Fountain, after: Fountain, index: Int) -> Bool {
  Fountain { ..after, throws: before.throws } == before
    and after.throws.size == before.throws.size
    and every i, throw in before.throws { i == index or after.throws[i] == throw }
}

spec fn has_same_shape(a: [Spot], b: [Spot]) -> Bool {
  a.size == b.size and every i, spot in a {
    spot.x - a[0].x == b[i].x - b[0].x and spot.y - a[0].y == b[i].y - b[0].y
  }
}

// Along one axis, a throw that started at `from` has gone as far as was wanted, or else part of the
// way, until some of it was 600 beyond an edge.
spec fn goes_until_stopped(positions: [Int], from: Int, wanted: Int, far_limit: Int) -> Bool {
  require not positions.is_empty()

  gone = positions[0] - from
  (every position in positions { -600 <= position <= far_limit })
    and (gone == wanted
      or (0 <= gone < wanted and positions.has(far_limit))
      or (wanted < gone <= 0 and positions.has(-600)))
}
