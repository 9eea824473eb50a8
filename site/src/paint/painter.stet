// Paints whole frames of a card. What's the same in every frame is painted once, on spare canvases.
import browser
import ../rules/card { Card, Fountain, most_fountains }
import ../rules/drawing { Stroke, bounds_of, party_colors }
import ../rules/pose { pose_at }
import ../rules/show { Show, Sighting }
import ../rules/space { card_height, card_width }
import ./backdrop { paint_backdrop }
import ./lettering { lettering_height, paint_lettering }
import ./people { People }
import ./skies { Colors, colors_of }

// The words are painted behind the flights, and again in front of everything with this opacity.
// That keeps them readable over a cap or a tall crowd, and yet no copy vanishes behind a letter.
const veil_opacity = 0.5

// `stamps` has a picture of each fountain's thing in each party color.
pub type Painter {
  pub readonly width: Int,
  pub readonly height: Int,
  show: Frozen<Show>,
  backdrop: HTMLCanvasElement,
  lettering: HTMLCanvasElement,
  stamps: List<List<HTMLCanvasElement>>,
  people: People,
  colors: Colors,
}

// `width` is in pixels.
pub fn Painter.new(card: Card, show: Frozen<Show>, width: Int) -> Painter {
  colors = colors_of(card.sky)
  backdrop = layer(width, card_height, pen => paint_backdrop(pen, colors))
  lettering = layer(width, lettering_height, pen => paint_lettering(pen, card, colors))
  stamps = card.fountains.map(fountain => {
    List.filled_by(party_colors.size, tint => stamp_of(fountain, tint, width))
  })

  Painter {
    width,
    height: backdrop.height,
    show,
    backdrop,
    lettering,
    stamps,
    people: People(show.crowd),
    colors,
  }
}

pub fn Painter.canvases(self) -> List<HTMLCanvasElement> {
  @stamps.flat_map(tints => tints) + [@backdrop, @lettering]
}

// A picture of the card from its top down to `depth`. `paint` works in the card's units.
fn layer(width: Int, depth: Int, paint: fn(CanvasRenderingContext2D)) -> HTMLCanvasElement {
  height = (width * depth).ceil_div(card_width)
  pen = spare_canvas(width, height)
  pen.scale(F64(width) / F64(card_width), F64(height) / F64(depth))
  paint(pen)
  pen.canvas
}

pub fn spare_canvas(width: Int, height: Int) -> CanvasRenderingContext2D {
  canvas = document.create_element("canvas")
  canvas.width = width
  canvas.height = height
  canvas.get_context("2d") else panic("a new canvas has a 2D context")
}

// The ink lies within the circle that fits the stamp, so it stays in reach however it's turned.
fn stamp_of(fountain: Fountain, tint: Int, card_pixels: Int) -> HTMLCanvasElement {
  size = max(3 * fountain.reach * card_pixels / card_width, 12)
  pen = spare_canvas(size, size)
  bounds = bounds_of(fountain.drawing) else return pen.canvas
  scale = (F64(size) / 2.0 - 1.0) / bounds.radius
  pen.set_transform(scale, 0, 0, scale, F64(size) / 2.0, F64(size) / 2.0)
  pen.translate(-bounds.center.x, -bounds.center.y)
  pen.line_cap = :round
  pen.line_join = :round
  for stroke in fountain.drawing { paint_stroke(pen, stroke, tint) }

  pen.canvas
}

fn paint_stroke(pen: CanvasRenderingContext2D, stroke: Stroke, tint: Int) {
  path = Path2D(stroke.path())
  pen.fill_style = stroke.ink.color_for(tint)
  pen.stroke_style = stroke.ink.color_for(tint)
  pen.line_width = stroke.nib.width
  if stroke.nib == :shape { pen.fill(path) }
  pen.stroke(path)
}

// The crowd has to cover the copies that come and go behind it, and none of those in front.
pub fn Painter.paint(self, pen: CanvasRenderingContext2D, frame: Int) {
  if pen.canvas.width != @width or pen.canvas.height != @height {
    pen.canvas.width = @width
    pen.canvas.height = @height
  }

  pen.draw_image(@backdrop, 0, 0)
  pen.draw_image(@lettering, 0, 0)
  pen.save()
  pen.scale(F64(@width) / F64(card_width), F64(@height) / F64(card_height))
  layers = @show.layers(frame)
  for seen in layers.behind { @paint_copy(pen, seen) }

  @people.paint(pen, @show, frame, @colors)
  for seen in layers.in_front { @paint_copy(pen, seen) }

  pen.restore()
  pen.global_alpha = veil_opacity
  pen.draw_image(@lettering, 0, 0)
  pen.global_alpha = 1.0
}

// Paints every thing in every party color, with a row for each thing, over what's there.
pub fn Painter.paint_specimens(self, pen: CanvasRenderingContext2D) {
  cell = @height / most_fountains
  for row, stamps in @stamps {
    for column, stamp in stamps {
      size = min(stamp.width, cell)
      pen.draw_image(stamp, column * cell, row * cell, size, size)
    }
  }
}

fn Painter.paint_copy(self, pen: CanvasRenderingContext2D, seen: Sighting) {
  flight = @show.flights[seen.flight]
  (at, reach) = (@show.spot_of(seen), flight.track.reach)
  pose = pose_at(flight.look, flight.track.spots, seen.age)
  pen.save()
  pen.translate(at.x, at.y)
  pen.rotate(pose.angle)
  pen.scale(pose.width, pose.height)
  pen.draw_image(
    @stamps[flight.look.fountain][flight.look.tint],
    -reach,
    -reach,
    2 * reach,
    2 * reach,
  )
  pen.restore()
}
