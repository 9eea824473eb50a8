// Paints the card's greeting and message.
import browser
import ../rules/card { Card }
import ../rules/space { card_width }
import ./skies { Colors }

// The words keep within this much of the top of the card.
pub const lettering_height = 1050

const serif = `"Iowan Old Style", "Palatino Linotype", Palatino, Georgia, "Liberation Serif", serif`

// A halo in the sky's color keeps the words readable while something pale passes behind them.
pub fn paint_lettering(pen: CanvasRenderingContext2D, card: Card, colors: Colors) {
  pen.fill_style = colors.lettering
  pen.shadow_color = colors.gradient[0]
  pen.shadow_blur = F64(pen.canvas.width) / 160.0
  paint_words(pen, card.greeting, "italic bold", 400.0, 580)
  paint_words(pen, card.message, "normal", 160.0, 860)
}

// Words that would be too wide at `size` are made smaller.
fn paint_words(pen: CanvasRenderingContext2D, words: Str, style: Str, size: F64, baseline: Int) {
  pen.font = "{style} {size}px {serif}"
  shrinking = min(0.86 * F64(card_width) / max(pen.measure_text(words).width, 1.0), 1.0)
  pen.font = "{style} {(size * shrinking).floor()}px {serif}"
  pen.text_align = :center
  pen.fill_text(words, card_width / 2, baseline)
}
