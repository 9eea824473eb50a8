import ./space { point }

fn straight(across: Int, down: Int) -> List<Spot> {
  List.filled_by(100, i => Spot { x: across * i, y: down * i })
}

test "a cap spins on the way up, and is upright from its apex on" {
  look = Look { apex: 40, turns: 2 }
  expect [0, 20, 40, 70].map(age => pose_at(look, straight(0, 10), age).angle / tau)
    == [-2.0, -0.5, 0.0, 0.0]
}

test "a bird faces where it's going, and is never upside down" {
  rightward = pose_at(Look { motion: :fly }, straight(10, 10), 0)
  leftward = pose_at(Look { motion: :fly }, straight(-10, 10), 0)
  expect rightward.width == 1.0 and rightward.angle.is_near(tau / 8.0, 1e-9)
  expect leftward.width == -1.0 and leftward.angle.is_near(-tau / 8.0, 1e-9)
}

// How nearly the top of the drawing points up, from 1 when it's upright to -1 when it's inverted.
fn Pose.uprightness(self) -> F64 { @angle.cos() * F64(1).copysign(@height) }

test "a bird that turns back is still the right way up" {
  out_and_back = List.filled_by(90, i => Spot { x: 1000 - 20 * (i - 50).abs(), y: 0 })
  expect pose_at(Look { motion: :fly }, out_and_back, 70).uprightness() > 0.99
}

test "on each leg of any flight, a bird is beak first and not on its back" (
  first: (i8, i8),
  others: List<(i8, i8)>,
) {
  legs = [first][..] + others
  var spots: List<Spot> = [Spot { x: 0, y: 0 }]
  for (across, down) in legs {
    from = spots[spots.size - 1]
    for i in 1..=10 {
      spots.push(Spot { x: from.x + i * across, y: from.y + i * down })
    }
  }

  for leg, (across, down) in legs {
    heading = point(F64(across), F64(down)).normalize() else continue
    pose = pose_at(Look { motion: :fly }, spots, 10 * leg + 5)
    expect heading.dot(point(pose.angle.cos(), pose.angle.sin()) * pose.width) > 0.999

    // In a steep climb or dive, it may lean back by about 15 degrees.
    expect pose.uprightness() > -0.26
  }
}

test "no pose makes a copy larger than its reach, or too thin to see" (
  motion: Motion,
  age: u8,
  across: i8,
  phase: u8,
) {
  pose = pose_at(Look { motion, phase: F64(phase) / 256.0 }, straight(across, 3), age % 100)
  expect pose.width.abs() == 1.0 and 0.2 <= pose.height.abs() <= 1.0 and pose.angle.is_finite()
}
