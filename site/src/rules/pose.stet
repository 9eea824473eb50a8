// How a copy is turned and squashed as it flies. A pose depends only on the flight and its age, so
// it repeats whenever the flight does.
import math { tau }
import ./card { Motion }
import ./space { Point, Spot }

// What sets one copy apart. `fountain` is an index, `apex` is the age at which it's highest,
// `turns` is how often it spins on the way there, and `phase` is a fraction that keeps it out of
// step.
pub data Look {
  fountain: Int = 0,
  motion: Motion = :tumble,
  tint: Int = 0,
  apex: Size = 0,
  turns: Int = 1,
  phase: F64 = 0.0,
}

// The scales are never beyond 1 either way, so a pose keeps a copy within its reach.
pub data Pose { angle: F64 = 0.0, width: F64 = 1.0, height: F64 = 1.0 }

// A copy that's at its highest sooner than this wasn't thrown upward, and doesn't spin.
const shortest_rise = 20

pub fn pose_at(look: Look, spots: [Spot], age: Size) -> Pose {
  velocity = velocity_at(spots, age)
  match look.motion {
    :tumble => Pose { angle: spin(look, age) + lean(velocity, 0.035) }
    :twirl => Pose {
      angle: tau * (look.phase + F64(age * look.turns) / 240.0),
      height: never_edge_on(wave(look, age, 44.0)),
    }
    :float => Pose { angle: lean(velocity, 0.03) }
    :fly => {
      facing = if spots[spots.size - 1].x < spots[0].x { -1.0 } else { 1.0 }
      angle = (velocity.y * facing).atan2(velocity.x * facing)
      flap = 0.65 + 0.35 * wave(look, age, 26.0)
      Pose { angle, width: facing, height: never_edge_on(flap * roll(angle)) }
    }
  }
}

fn velocity_at(spots: [Spot], age: Size) -> Point {
  (from, to) = (max(age - 5, 0), min(age + 5, spots.size - 1))
  (spots[to].to_point() - spots[from].to_point()) / F64(max(to - from, 1))
}

// The spin dies away toward the apex, and leaves the copy upright for its flutter.
fn spin(look: Look, age: Size) -> F64 {
  if look.apex < shortest_rise or age >= look.apex { return 0.0 }
  left = 1.0 - F64(age) / F64(look.apex)
  -tau * F64(look.turns) * left * left
}

// A copy leans into its sideways movement, which makes a flutter rock it.
fn lean(velocity: Point, strength: F64) -> F64 { (velocity.x * strength).tanh() * 0.9 }

// A bird that has turned past the vertical rolls over, or it would fly back upside down.
fn roll(angle: F64) -> F64 { (1.0 + 4.0 * angle.cos()).clamp(-1.0, 1.0) }

// A copy that was exactly edge on would vanish in midair for a frame.
fn never_edge_on(scale: F64) -> F64 { max(scale.abs(), 0.2).copysign(scale) }

fn wave(look: Look, age: Size, period: F64) -> F64 {
  (tau * (look.phase + F64(age) / period)).cos()
}
