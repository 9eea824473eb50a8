fn straight(across: Int, down: Int) -> List<Spot> {
  List.filled_by(100, i => Spot { x: across * i, y: down * i })
}

test "a cap spins on the way up, and is upright from its apex on" {
  look = Look { apex: 40, turns: 2 }
  expect [0, 20, 40, 70].map(age => pose_at(look, straight(0, 10), age).angle / tau)
    == [-2.0, -0.5, 0.0, 0.0]
}

test "a bird faces where it's going, and is never upside down" {
  rightward = pose_at(Look { motion: :fly }, straight(10, 10), 0)
  leftward = pose_at(Look { motion: :fly }, straight(-10, 10), 0)
  expect rightward.width == 1.0 and rightward.angle.is_near(tau / 8.0, 1e-9)
  expect leftward.width == -1.0 and leftward.angle.is_near(-tau / 8.0, 1e-9)
}

// How nearly the top of the drawing points up, from 1 when it's upright to -1 when it's inverted.
fn Pose.uprightness(self) -> F64 { @angle.cos() * F64(1).copysign(@height) }

test "a bird that turns back is still the right way up" {
  out_and_back = List.filled_by(90, i => Spot { x: 1000 - 20 * (i - 50).abs(), y: 0 })
  expect pose_at(Look { motion: :fly }, out_and_back, 70).uprightness() > 0.99
}

test "no pose makes a copy larger than its reach, or too thin to see" (
  motion: Motion,
  age: u8,
  across: i8,
  phase: u8,
) {
  pose = pose_at(Look { motion, phase: F64(phase) / 256.0 }, straight(across, 3), age % 100)
  expect pose.width.abs() == 1.0 and 0.2 <= pose.height.abs() <= 1.0 and pose.angle.is_finite()
}
