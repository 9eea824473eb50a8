// An <svg> that follows one drag at a time, for the card and both pads.
import browser
import ../player
import ../rules/gesture { Sample }
import ../rules/space { Spot, nearest_spot, point }

data Drag { pointer: Int, samples: List<Sample> }

// A page that's behind gets one event for all the moves that it missed. Not every browser lists
// them, and Chromium doesn't at a plain http address.
fn moves_in(event: PointerEvent) -> List<PointerEvent> {
  own = browser.event_of(event.handle)?.as<browser.PointerEvent>() else return [event]
  moves = if own.supports("getCoalescedEvents") { own.get_coalesced_events() } else { [] }

  // The event itself is the last of them.
  last = moves.last() else return [event]
  moves.map(move => PointerEvent {
    ..event,
    x: event.x + (move.client_x - last.client_x),
    y: event.y + (move.client_y - last.client_y),
    time_stamp: event.time_stamp + (move.time_stamp - last.time_stamp),
  })
}

// `width` and `height` are in the drawing's own units, and a drag is followed up to `margin` beyond
// them. `trail` draws a drag that's under way. One that's interrupted is never sent.
pub view Surface(
  width: Int,
  height: Int,
  margin: Int = 0,
  children: view(),
  trail: view(List<Spot>),
  on.finish: List<Sample>,
  ...svg,
) {
  var drag: Drag? = none

  fn sample_of(event: PointerEvent) -> Sample {
    x = (event.x / event.width * F64(width)).clamp(F64(-margin), F64(width + margin))
    y = (event.y / event.height * F64(height)).clamp(F64(-margin), F64(height + margin))
    Sample { at: point(x, y), time: event.time_stamp }
  }

  fn begin(event: PointerEvent) {
    if event.button != 0 or (@drag is some(held) and held.pointer != event.id) { return }
    @drag = Drag { pointer: event.id, samples: [sample_of(event)] }
  }

  fn follow(event: PointerEvent) {
    if edit @drag is some(held) and held.pointer == event.id {
      held.samples.append(moves_in(event).map(move => sample_of(move)))
    }
  }

  fn finish(event: PointerEvent) {
    if @drag?.pointer != event.id { return }
    if @drag.take() is some(held) { on.finish(held.samples) }
  }

  <svg
    viewBox="0 0 {width} {height}"
    role="img"
    class.surface={true}
    on.pointerdown={begin(event)}
    on.pointermove={follow(event)}
    on.pointerup={finish(event)}
    on.pointercancel={if @drag?.pointer == event.id { @drag = none }}
    ...
  >
    children()
    if @drag is some(held) {
      trail(held.samples.map(sample => nearest_spot(sample.at)))
      <Interruptions on.interrupt={@drag = none}/>
      <player.Standstill/>
    }
  </svg>
}

// It shows nothing, and is drawn during a drag to hear of whatever should abandon that.
pub view Interruptions(on.interrupt) {
  task hear_escape {
    await Window.wait_for_key("Escape")
    await on.interrupt()
  }

  // A button that's let go in another window may never be reported.
  task hear_leaving {
    await Window.wait_for(["blur"])
    await on.interrupt()
  }
}
