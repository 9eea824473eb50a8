// What lies over the card while its throws are arranged. Their numbers are buttons, and not part of
// the picture, so they keep their size on a small screen and can take the focus.
import ../rules/arrange { move_throw }
import ../rules/card { Fountain }
import ../rules/space { Point, Spot, card_height, card_width, nearest_spot, point }
import ../rules/streams { streams_of }
import ./dragging { one_drag }
import ./guides { Guides, guides_of }
import ./studio

data Move { throw: Size, from: Point, to: Point }

fn Move.shift(self) -> Spot { nearest_spot(@to - @from) }

fn point_of(event: PointerEvent) -> Point {
  point(event.x / event.width * F64(card_width), event.y / event.height * F64(card_height))
}

// Only the guides follow a drag. The card is changed once, when it ends.
fn as_dragged(fountain: Fountain, move: Move?) -> Fountain {
  var dragged = copy fountain
  if move is some(held) and held.throw < fountain.throws.size {
    move_throw(edit dragged, held.throw, held.shift().x, held.shift().y)
  }

  dragged
}

pub view Arranger() {
  // A number says that it was pressed, and then the whole card hears where.
  var pressed: Size? = none

  // A drag is over if its throw is no longer the selected one.
  live drag = one_drag<Move>(is_void: move => studio.selection != move.throw)
  live fountain = as_dragged(studio.fountain, @drag.held)
  live guides = guides_of(streams_of(@fountain.paths(), studio.show.crowd))

  fn begin(event: PointerEvent) {
    throw = @pressed.take() else return
    at = point_of(event)
    if not @drag.begin(event, Move { throw, from: at, to: at }) { return }
    studio.select_throw(throw)
    Window.focus("number-{throw}")
  }

  fn finish(event: PointerEvent) {
    move = @drag.finish(event) else return
    studio.move_selected(move.shift().x, move.shift().y)
  }

  <div
    class="arranger"
    on.pointerdown={begin(event)}
    on.pointermove={@drag.follow(event, move => move.to = point_of(event))}
    on.pointerup={finish(event)}
    on.pointercancel={@drag.cancel(event)}
  >
    <svg class="surface" viewBox="0 0 {card_width} {card_height}" role="img" aria-label="The card">
      <Guides fountain={@fountain} guides={@guides} has_numbers={false}/>
    </svg>
    for index, throw in @fountain.throws key index {
      guide = @guides.first_where(it => it.index == index) else continue
      <button
        id="number-{index}"
        class="plain handle"
        style.--stream={guide.color}
        style.--x="{100.0 * F64(throw.path[0].x) / F64(card_width)}%"
        style.--y="{100.0 * F64(throw.path[0].y) / F64(card_height)}%"
        aria-label="Move throw {index + 1}"
        aria-pressed={studio.selection == index}
        on.pointerdown={@pressed = index}
        on.click={studio.select_throw(index)}
      >
        "{index + 1}"
      </button>
    }
  </div>
}
