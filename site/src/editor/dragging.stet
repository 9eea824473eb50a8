// The rules for every drag on the card or a pad. Only the main button drags, a second finger is
// ignored, and a drag that's interrupted is dropped.

// Follows one drag at a time, for an element that passes on its four pointer events. T is what its
// owner keeps of a drag, and `is_void` tells of one that has lost its meaning on the way.
pub helper one_drag<T: Copy + Owned>(is_void: fn(T) -> Bool) {
  var pointer = 0
  var kept: T? = none

  pub live held: T? = if @kept is some(it) and not is_void(it) { @kept } else { none }

  // Returns false if this press doesn't begin a drag.
  pub fn begin(event: PointerEvent, take start: T) -> ignorable Bool {
    if event.button != 0 or (@held is not none and event.id != @pointer) { return false }
    @pointer = event.id
    @kept = start
    true
  }

  pub fn follow(event: PointerEvent, extend: fn(edit T)) {
    if event.id == @pointer and edit @kept is some(it) { extend(edit it) }
  }

  // Returns the drag that this ends, if there's one to act on.
  pub fn finish(event: PointerEvent) -> T? {
    if event.id != @pointer { return none }
    ended = try @kept.take()
    if is_void(ended) { none } else { ended }
  }

  pub fn cancel(event: PointerEvent) {
    if event.id == @pointer { @kept = none }
  }

  task hear_escape {
    run while @kept is not none

    await Window.wait_for_key("Escape")
    @kept = none
  }

  // A button that's let go in another window may never be reported.
  task hear_leaving {
    run while @kept is not none

    await Window.wait_for(["blur"])
    @kept = none
  }
}
