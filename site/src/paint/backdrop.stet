// Paints what stands still behind the flights: the sky, the campus and the greeting.
import browser
import math { pi, tau }
import random
import ../rules/card { Card }
import ../rules/space { card_height, card_width }
import ./skies { Colors, colors_of }

const middle = card_width / 2
const serif = `"Iowan Old Style", "Palatino Linotype", Palatino, Georgia, "Liberation Serif", serif`

pub fn paint_backdrop(pen: CanvasRenderingContext2D, card: Card) {
  colors = colors_of(card.sky)
  paint_sky(pen, colors)
  if colors.has_stars { paint_stars(pen) }
  paint_clouds(pen, colors)
  paint_campus(pen, colors)

  pen.fill_style = colors.lettering
  paint_words(pen, card.greeting, "italic bold", 400.0, 600)
  paint_words(pen, card.message, "normal", 160.0, 890)
}

fn paint_sky(pen: CanvasRenderingContext2D, colors: Colors) {
  sky = pen.create_linear_gradient(0, 0, 0, 2500)
  for i, color in colors.gradient { sky.add_color_stop(F64(i) / 3.0, color) }

  pen.fill_style = sky
  pen.fill_rect(0, 0, card_width, card_height)

  glow = pen.create_radial_gradient(middle, 2400, 0, middle, 2400, 1500)
  glow.add_color_stop(0, "{colors.glow}dd")
  glow.add_color_stop(0.4, "{colors.glow}55")
  glow.add_color_stop(1, "{colors.glow}00")
  pen.fill_style = glow
  pen.fill_rect(0, 0, card_width, card_height)
}

fn paint_stars(pen: CanvasRenderingContext2D) {
  var rng = random.new(7)
  for _ in 0..140 {
    pen.fill_style = "rgb(255 255 255 / {0.25 + 0.6 * rng.float()})"
    pen.begin_path()
    pen.arc(rng.below(card_width), rng.below(1800), rng.between(3, 8), 0, tau)
    pen.fill()
  }
}

// Each cloud is a row of half circles on a flat base.
fn paint_clouds(pen: CanvasRenderingContext2D, colors: Colors) {
  pen.fill_style = colors.cloud
  for (x, y, size) in [(520, 1180, 190), (4350, 960, 140), (3850, 1620, 170), (1150, 1720, 110)] {
    pen.begin_path()
    for (along, radius) in [(-1.5, 0.5), (-0.8, 0.8), (0.1, 1.15), (1.1, 0.75), (1.9, 0.4)] {
      center = F64(x) + along * F64(size)
      pen.move_to(center, y)
      pen.arc(center, y, radius * F64(size), pi, tau)
    }

    pen.fill()
  }
}

// A hall is given by its middle, half its width, the height of its eaves, and its roof's rise.
const halls = [
  (middle, 105, 1760, 240),
  (middle, 480, 2110, 130),
  (1560, 400, 2230, 0),
  (3240, 400, 2230, 0),
  (1100, 130, 2080, 150),
  (3700, 130, 2080, 150),
]

const trees = [
  (90, 2330, 210), (400, 2370, 170), (740, 2320, 200), (4070, 2330, 190), (4400, 2370, 180),
  (4720, 2300, 220),
]

fn paint_campus(pen: CanvasRenderingContext2D, colors: Colors) {
  pen.fill_style = colors.campus
  pen.fill_rect(0, 2420, card_width, card_height - 2420)
  for (x, half_width, eaves, rise) in halls {
    pen.begin_path()
    pen.rect(x - half_width, eaves - 4, 2 * half_width, 2500 - eaves)
    pen.move_to(x - half_width - 30, eaves)
    pen.line_to(x, eaves - rise)
    pen.line_to(x + half_width + 30, eaves)
    pen.fill()
  }

  for (x, y, radius) in trees { paint_disc(pen, x, y, radius) }

  pen.fill_style = colors.windows
  paint_disc(pen, middle, 1860, 52)
  for x in (middle - 1300)..=(middle + 1300) by 130 {
    y = if (x - middle).abs() < 480 { 2190 } else { 2310 }
    paint_disc(pen, x, y, 22)
    pen.fill_rect(x - 22, y, 44, 66)
  }
}

fn paint_disc(pen: CanvasRenderingContext2D, x: Int, y: Int, radius: Int) {
  pen.begin_path()
  pen.arc(x, y, radius, 0, tau)
  pen.fill()
}

// Words that would be too wide at `size` are made smaller.
fn paint_words(pen: CanvasRenderingContext2D, words: Str, style: Str, size: F64, baseline: Int) {
  pen.font = "{style} {size}px {serif}"
  shrinking = min(0.86 * F64(card_width) / max(pen.measure_text(words).width, 1.0), 1.0)
  pen.font = "{style} {(size * shrinking).floor()}px {serif}"
  pen.text_align = :center
  pen.fill_text(words, middle, baseline)
}
