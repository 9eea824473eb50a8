// Paints the crowd, which cheers in time with the loop.
import browser
import math { tau }
import random
import ../rules/crowd { Crowd, column_count, column_width }
import ../rules/show { Show, frames_a_second }
import ../rules/space { card_height, card_width }
import ./skies { Colors }

const row_depth = 190
const spacing = 165

// `x` and `y` are the base of the neck, and `phase` keeps neighbors out of step.
data Person { x: F64, y: F64, phase: F64, raised_arms: Int, has_cap: Bool }

// The rows run from the back of the crowd to the front.
pub type People { rows: List<List<Person>> }

pub fn People.new(crowd: Crowd) -> People {
  rows = List.filled_by(card_height / row_depth + 1, row => row_of(crowd, row))
  People { rows: rows.filter(row => not row.is_empty()) }
}

fn row_of(crowd: Crowd, row: Int) -> List<Person> {
  var rng = random.new(row), people = List<Person>()
  for place in (row % 2 * spacing / 2)..=card_width by spacing {
    x = place + rng.between(-35, 35)
    y = crowd.top_at(x) + row * row_depth + rng.between(-45, -5)
    person = Person {
      x: F64(x),
      y: F64(y),
      phase: rng.float(),
      raised_arms: rng.below(3),
      has_cap: rng.chance(0.25),
    }

    if crowd.top_at(x) < card_height and y < card_height + 60 { people.push(person) }
  }

  people
}

pub fn People.paint(self, pen: CanvasRenderingContext2D, show: Show, frame: Int, colors: Colors) {
  pen.fill_style = colors.crowd[0]
  paint_cover(pen, show.crowd)

  // A loop is a whole number of seconds, so a cheer that takes one second always joins up.
  beat = F64(frame % frames_a_second) / F64(frames_a_second)
  for i, row in @rows {
    // In a deep crowd, the nearer rows take turns with the two darkest colors.
    color = colors.crowd[if i < 2 { i } else { 2 + i % 2 }]
    pen.fill_style = color
    pen.stroke_style = color
    paint_row(pen, row, beat)
  }
}

// The rules count on everything below the crowd's line being covered, so this fills it solidly.
// Where two columns meet, it goes by the higher one.
fn paint_cover(pen: CanvasRenderingContext2D, crowd: Crowd) {
  pen.begin_path()
  pen.move_to(0, card_height)
  for edge in 0..=column_count {
    x = edge * column_width
    pen.line_to(x, min(crowd.top_at(x - 1), crowd.top_at(x)))
  }

  pen.line_to(card_width, card_height)
  pen.fill()
}

fn paint_row(pen: CanvasRenderingContext2D, row: [Person], beat: F64) {
  pen.begin_path()
  for person in row { trace_body(pen, person, person.sway(beat)) }

  pen.fill()
  pen.begin_path()
  for person in row { trace_arms(pen, person, person.sway(beat)) }

  pen.line_width = 34
  pen.line_cap = :round
  pen.stroke()
}

fn Person.sway(self, beat: F64) -> F64 { (tau * (beat + @phase)).sin() }

fn trace_body(pen: CanvasRenderingContext2D, person: Person, sway: F64) {
  (x, y) = (person.x, person.y + 7.0 * sway)
  pen.round_rect(x - 84.0, y, 168, 420, 70)
  pen.move_to(x, y - 42.0)
  pen.ellipse(x, y - 42.0, 43, 50, 0, 0, tau)
  if person.has_cap {
    pen.move_to(x - 88.0, y - 86.0)
    pen.line_to(x, y - 114.0)
    pen.line_to(x + 88.0, y - 86.0)
    pen.line_to(x, y - 58.0)
  }
}

fn trace_arms(pen: CanvasRenderingContext2D, person: Person, sway: F64) {
  for arm in 0..person.raised_arms {
    side = if (arm == 0) == (person.phase < 0.5) { -1.0 } else { 1.0 }
    (x, y) = (person.x + side * 62.0, person.y + 45.0 + 7.0 * sway)
    pen.move_to(x, y)
    pen.quadratic_curve_to(x + side * 50.0, y - 85.0, x + side * 36.0 + 22.0 * sway, y - 195.0)
  }
}
