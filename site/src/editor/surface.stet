// An <svg> that follows one drag at a time, for the card and both pads.
import browser
import ../player
import ../rules/gesture { Sample }
import ../rules/space { Spot, nearest_spot, point }
import ./dragging { one_drag }

// A page that's behind gets one event for all the moves that it missed. Not every browser lists
// them, and Chromium doesn't at a plain http address.
fn moves_in(event: PointerEvent) -> List<PointerEvent> {
  own = browser.event_of(event.handle)?.as<browser.PointerEvent>() else return [event]
  moves = if own.supports("getCoalescedEvents") { own.get_coalesced_events() } else { [] }

  // The event itself is the last of them.
  last = moves.last() else return [event]
  moves.map(move => PointerEvent {
    ..event,
    x: event.x + (move.client_x - last.client_x),
    y: event.y + (move.client_y - last.client_y),
    time_stamp: event.time_stamp + (move.time_stamp - last.time_stamp),
  })
}

// `width` and `height` are in the drawing's own units, and a drag is followed up to `margin` beyond
// them. `trail` draws a drag that's under way. One that's interrupted is never sent.
pub view Surface(
  width: Int,
  height: Int,
  margin: Int = 0,
  children: view(),
  trail: view(List<Spot>),
  on.finish: List<Sample>,
  ...svg,
) {
  live drag = one_drag<List<Sample>>(is_void: _ => false)

  fn sample_of(event: PointerEvent) -> Sample {
    x = (event.x / event.width * F64(width)).clamp(F64(-margin), F64(width + margin))
    y = (event.y / event.height * F64(height)).clamp(F64(-margin), F64(height + margin))
    Sample { at: point(x, y), time: event.time_stamp }
  }

  fn extend(edit samples: List<Sample>, event: PointerEvent) {
    samples.append(moves_in(event).map(move => sample_of(move)))
  }

  <svg
    viewBox="0 0 {width} {height}"
    role="img"
    class.surface={true}
    on.pointerdown={@drag.begin(event, [sample_of(event)])}
    on.pointermove={@drag.follow(event, samples => extend(edit samples, event))}
    on.pointerup={if @drag.finish(event) is some(samples) { on.finish(samples) }}
    on.pointercancel={@drag.cancel(event)}
    ...
  >
    children()
    if @drag.held is some(samples) {
      trail(samples.map(sample => nearest_spot(sample.at)))
      <player.Standstill/>
    }
  </svg>
}
