// The card that's being made, and every change to it. Each change is saved, and can be undone.
import json
import storage
import widgets/dialog
import widgets/toasts
import ../rules/arrange
import ../rules/card { Card, CrowdLine, Fountain, most_crowd_spots, most_fountains, most_throws }
import ../rules/drawing { thinned }
import ../rules/gesture { Sample, record }
import ../rules/launch { show_of }
import ../rules/sight { is_hidden }
import ../rules/space { card_width }
import ../rules/stock { blank_card, sample_card }
import ../rules/streams { streams_of }
import ../rules/throw { Throw }
import ./steps

const storage_key = "card"
const shortest_throw = 200.0
const narrowest_crowd = 300
const nudge = 50

// What a drag on the card does.
pub table Tool | label: Str {
  throw        | "Throw"
  crowd        | "Crowd line"
  arrange      | "Arrange"
}

live saved = storage.slot(storage_key, sample_card(), on.outside_change: forget_history())
var chosen = 0

pub var tool = Tool.throw

// The index of the throw that's being arranged. There's none with any other tool.
pub var selection: Size? = none

pub live card = @saved.value

// A tab that was open when the saved card was damaged still has the card itself. One whose change
// to the sample couldn't be saved keeps the notice that it had.
pub live notice: Text? = if not @saved.is_unreadable {
  none
} else if @card == sample_card() or @saved.has_failed {
  "Your saved card couldn't be read, so this is the sample. Your first change will replace it."
} else {
  "Your saved card couldn't be read. Your next change will replace it with this one."
}

// The words and the sky are left out, so that typing doesn't plan every flight again.
live moving_parts = Card {
  seconds: @card.seconds,
  crowd_line: @card.crowd_line,
  fountains: @card.fountains,
}

pub live show = Frozen.of(show_of(@moving_parts))

// Undo may take away the fountain that was chosen.
pub live selected = min(@chosen, @card.fountains.size - 1)
pub live fountain = @card.fountains[@selected]
pub live paths = @fountain.paths()
pub live streams = streams_of(@paths, @show.crowd)

// What can hide the chosen fountain's throws, besides the card's edges.
pub live cover = @show.crowd.covering(@fountain.is_in_front)

pub fn change(make_change: fn(edit Card)) {
  var changed = copy @card
  make_change(edit changed)
  if changed == @card { return }
  steps.record(@card)
  save(changed)
}

// Once a throw or a fountain has come or gone, the selection might be of another throw.
fn save(changed: Card) {
  if throw_counts(changed) != throw_counts(@card) { @selection = none }
  @saved.set(changed)
}

fn throw_counts(card: Card) -> List<Int> { card.fountains.map(fountain => fountain.throws.size) }

pub fn change_fountain(make_change: fn(edit Fountain)) {
  index = @selected
  change(it => make_change(edit it.fountains[index]))
}

pub fn undo_change() {
  var earlier = copy @card
  if steps.go_back(edit earlier) { save(earlier) }
}

pub fn redo_change() {
  var later = copy @card
  if steps.go_forward(edit later) { save(later) }
}

// Another tab has changed the card, and Undo mustn't erase its work.
fn forget_history() {
  steps.forget()
  @selection = none
}

// Only one card is saved, and Undo doesn't last, so this asks before it replaces anyone's work.
// Returns false if they'd rather keep it.
pub fn start_from(fresh: Card) -> Bool {
  is_own_work = @card != fresh and @card != sample_card() and @card != blank_card()
  if (is_own_work or @saved.is_unreadable) and not await may_replace(is_own_work) { return false }

  if @saved.found is some(old_card) and old_card != fresh {
    toasts.show("Undo brings back the card that you had.")
  }

  change(it => it = fresh)
  if @saved.is_unreadable { save_over_unreadable(fresh) }
  select(0)
  pick_tool(if fresh.crowd_line.is_empty() { :crowd } else { :throw })
  true
}

// The sample stands in for an unreadable card, so starting from the sample is no change, and saves
// nothing. Nor will the slot save the card that it's already showing. So this writes to its key,
// and the slot hears that as it would another tab. If the write fails, the notice stays.
fn save_over_unreadable(fresh: Card) { _ = Storage.set(:local, storage_key, json.encode(fresh)) }

// If the card on show isn't their own work, what they'd lose is a saved one that can't be read.
fn may_replace(is_own_work: Bool) -> Bool {
  advice = if is_own_work {
    "To keep yours too, copy its link first."
  } else {
    "Yours couldn't be read, but it's still saved."
  }

  await dialog.confirm(
    "Replace the card that you made?",
    detail: "This browser keeps only one card. {advice}",
    accept: "Replace it",
    decline: "Keep mine",
    is_destructive: true,
  )
}

pub fn select(index: Int) {
  steps.hear(:turned_away)
  if index != @selected { @selection = none }
  @chosen = index
}

pub fn add_fountain(added: Fountain) {
  if @card.fountains.size == most_fountains { return }
  change(it => it.fountains.push(added))
  select(@card.fountains.size - 1)
}

pub fn remove_fountain() {
  index = @selected
  if @card.fountains.size > 1 { change(it => _ = it.fountains.remove(index)) }
}

pub fn pick_tool(picked: Tool) {
  if picked != @tool { @selection = none }
  @tool = picked
}

pub fn select_throw(index: Size) {
  steps.hear(:turned_away)
  @tool = :arrange
  @selection = index
}

pub fn draw_throw(samples: [Sample]) {
  path = record(samples, shortest_throw)
    else return toasts.show("To throw, hold and sweep across the card.")
  _ = add_throw(Throw(path))
}

// Returns false if there's no room.
fn add_throw(throw: Throw) -> Bool {
  if @fountain.throws.size == most_throws {
    toasts.show("There's room for {most_throws} throws. Remove one to add another.")
    return false
  }

  streams_before = @streams.size
  change_fountain(it => it.throws.push(throw))
  if is_hidden(throw.path, @cover) {
    warn_of_hiding()
  } else if 0 < streams_before < @streams.size {
    source = @streams[streams_before].source
    has_rival = @streams[..streams_before].any(stream => stream.source == source)
    reason = if has_rival { "heads another way" } else { "comes from another place" }
    toasts.show("That throw {reason}, so it has a stream of its own.")
  }

  true
}

fn warn_of_hiding() {
  toasts.show(
    "That throw stays behind the crowd or off the card, so its copies may never be seen.",
    kind: :warning,
  )
}

pub fn move_selected(across: Int, down: Int) {
  index = @selection else return
  was_hidden = is_hidden(@fountain.throws[index].path, @cover)
  change_fountain(it => arrange.move_throw(edit it, index, across, down))
  if not was_hidden and is_hidden(@fountain.throws[index].path, @cover) { warn_of_hiding() }
}

pub fn nudge_selected(across: Int, down: Int, is_repeat: Bool) {
  steps.hear(if is_repeat { :repeated(:arrow_keys) } else { :pressed(:arrow_keys) })
  steps.use(:arrow_keys, () => move_selected(across * nudge, down * nudge))
}

pub fn retime_selected(tenths: arrange.Tenths) {
  index = @selection else return
  change_fountain(it => arrange.retime_throw(edit it, index, tenths))
}

pub fn mirror_selected() {
  index = @selection else return
  if add_throw(arrange.mirror_of(@fountain.throws[index])) {
    select_throw(@fountain.throws.size - 1)
  }
}

pub fn remove_throw(index: Int) { change_fountain(it => _ = it.throws.remove(index)) }

pub fn draw_crowd(samples: [Sample]) {
  line: CrowdLine = thinned(samples.map(sample => sample.at), 80.0, most_crowd_spots)
  if not is_wide_enough(line) {
    return toasts.show("Draw the crowd's line from side to side.")
  }

  change(it => it.crowd_line = line)
  @tool = :throw
}

// Only the part that's on the card counts.
fn is_wide_enough(line: CrowdLine) -> Bool {
  xs = line.map(spot => spot.x.clamp(0, card_width))
  (xs.max() else 0) - (xs.min() else 0) >= narrowest_crowd
}
