import ./gesture { Gesture }
import ./stock { sample_card }

fn caps() -> Fountain { copy sample_card().fountains[0] }

fn ends_of(throw: Throw) -> List<(Int, Int)> {
  [throw.path[0], throw.path[throw.path.size - 1]].map(spot => (spot.x, spot.y))
}

test "a throw that's stopped across still goes down" {
  var fountain = caps()
  move_throw(edit fountain, 1, 2800, 100)
  expect ends_of(fountain.throws[1]) == [(4100, 2488), (5400, 2468)]
}

test "a throw is stopped by its highest part, and not just by its ends" {
  arc: Gesture = [Spot { x: 900, y: 2400 }, Spot { x: 700, y: 1000 }, Spot { x: 2000, y: 2400 }]
  var fountain = Fountain { name: "Caps", throws: [Throw(arc)] }
  move_throw(edit fountain, 0, -9000, -9000)
  expect ends_of(fountain.throws[0]) == [(-400, 800), (700, 800)]
}

test "no throw is too long or too near an edge to move, retime or mirror" (
  throw: Throw,
  across: Int,
  down: Int,
  tenths: Tenths,
) {
  var fountain = Fountain { name: "Caps", throws: [throw] }
  move_throw(edit fountain, 0, across, down)
  retime_throw(edit fountain, 0, tenths)
  edited = fountain.throws[0]
  expect edited.seconds().is_near(F64(tenths) / 10.0, 1e-9)
  expect mirror_of(mirror_of(edited)) == edited
}

test "a throw that's hurried and then given its time back is just as it was" {
  var fountain = caps()
  for tenths in [4, 60, 18] { retime_throw(edit fountain, 0, tenths) }

  expect fountain == caps()
}

test "a mirror runs the other way from the other side, in the same time" {
  mirror = mirror_of(caps().throws[0])
  expect ends_of(mirror) == [(4350, 2478), (3200, 2368)] and mirror.seconds() == 1.8
}
