// Paints what stands still behind the flights: the sky and the campus.
import browser
import math { pi, tau }
import random
import ../rules/space { card_height, card_width }
import ./skies { Colors }

const middle = card_width / 2

pub fn paint_backdrop(pen: CanvasRenderingContext2D, colors: Colors) {
  paint_sky(pen, colors)
  if colors.has_stars { paint_stars(pen) }
  paint_clouds(pen, colors)
  paint_campus(pen, colors)
}

fn paint_sky(pen: CanvasRenderingContext2D, colors: Colors) {
  sky = pen.create_linear_gradient(0, 0, 0, 2500)
  for i, color in colors.gradient { sky.add_color_stop(F64(i) / 3.0, color) }

  pen.fill_style = sky
  pen.fill_rect(0, 0, card_width, card_height)

  glow = pen.create_radial_gradient(middle, 2400, 0, middle, 2400, 1500)
  glow.add_color_stop(0, "{colors.glow}dd")
  glow.add_color_stop(0.4, "{colors.glow}55")
  glow.add_color_stop(1, "{colors.glow}00")
  pen.fill_style = glow
  pen.fill_rect(0, 0, card_width, card_height)
}

fn paint_stars(pen: CanvasRenderingContext2D) {
  var rng = random.new(7)
  for _ in 0..140 {
    pen.fill_style = "rgb(255 255 255 / {0.25 + 0.6 * rng.float()})"
    pen.begin_path()
    pen.arc(rng.below(card_width), rng.below(1800), rng.between(3, 8), 0, tau)
    pen.fill()
  }
}

// Each cloud is a row of half circles on a flat base.
fn paint_clouds(pen: CanvasRenderingContext2D, colors: Colors) {
  pen.fill_style = colors.cloud
  for (x, y, size) in [(520, 1180, 190), (4350, 960, 140), (3850, 1620, 170), (1150, 1720, 110)] {
    pen.begin_path()
    for (along, radius) in [(-1.5, 0.5), (-0.8, 0.8), (0.1, 1.15), (1.1, 0.75), (1.9, 0.4)] {
      center = F64(x) + along * F64(size)
      pen.move_to(center, y)
      pen.arc(center, y, radius * F64(size), pi, tau)
    }

    pen.fill()
  }
}

// A hall is given by its middle, half its width, the height of its eaves, and its roof's rise.
const halls = [
  (middle, 105, 1760, 240),
  (middle, 480, 2110, 130),
  (1560, 400, 2230, 0),
  (3240, 400, 2230, 0),
  (1100, 130, 2080, 150),
  (3700, 130, 2080, 150),
]

const trees = [
  (90, 2330, 210), (400, 2370, 170), (740, 2320, 200), (4070, 2330, 190), (4400, 2370, 180),
  (4720, 2300, 220),
]

fn paint_campus(pen: CanvasRenderingContext2D, colors: Colors) {
  pen.fill_style = colors.campus
  pen.fill_rect(0, 2360, card_width, card_height - 2360)
  for (x, half_width, eaves, rise) in halls {
    pen.begin_path()
    pen.rect(x - half_width, eaves - 4, 2 * half_width, 2500 - eaves)
    pen.move_to(x - half_width - 30, eaves)
    pen.line_to(x, eaves - rise)
    pen.line_to(x + half_width + 30, eaves)
    pen.fill()
  }

  for (x, y, radius) in trees { paint_disc(pen, x, y, radius) }

  pen.fill_style = colors.windows
  paint_disc(pen, middle, 1860, 52)
  for x in (middle - 1300)..=(middle + 1300) by 130 {
    y = if (x - middle).abs() < 480 { 2190 } else { 2310 }
    paint_disc(pen, x, y, 22)
    pen.fill_rect(x - 22, y, 44, 66)
  }

  paint_clock_hands(pen, colors)
  paint_lawn(pen, colors)
}

fn paint_clock_hands(pen: CanvasRenderingContext2D, colors: Colors) {
  pen.stroke_style = colors.campus
  pen.line_width = 9
  pen.stroke(Path2D("M{middle} 1822 v38 l24 14"))
}

fn paint_lawn(pen: CanvasRenderingContext2D, colors: Colors) {
  lawn = pen.create_linear_gradient(0, 2440, 0, card_height)
  lawn.add_color_stop(0, "{colors.crowd[0]}33")
  lawn.add_color_stop(1, "{colors.crowd[0]}99")
  pen.fill_style = lawn
  pen.begin_path()
  pen.ellipse(middle, 3100, 4200, 660, 0, 0, tau)
  pen.fill()
}

fn paint_disc(pen: CanvasRenderingContext2D, x: Int, y: Int, radius: Int) {
  pen.begin_path()
  pen.arc(x, y, radius, 0, tau)
  pen.fill()
}
