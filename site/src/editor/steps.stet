// Keeps the steps for Undo. Other files only report what happens, and this one decides what a step
// is.
//
// A change joins the last step just if both were made in one use of one control, with nothing
// between them. A use is a slide, a run of typing, or a press of a key, however long it's held. Any
// other change is a step by itself.
import extra/undo
import ../rules/card { Card }

// What can make several changes in one use. The arrow keys move the selected throw.
pub type Control = slider(label: Text) | field(label: Text) | arrow_keys

// `turned_away` is the person leaving a field, or choosing a thing or a throw.
pub type Event = pressed(Control) | repeated(Control) | let_go(Control) | turned_away

var history = undo.History<Card>.new(max_steps: 200)

// The controls whose use has begun and not yet ended.
var in_use = Set<Control>()

// The control whose handler is running, and the one that may still add to the last step.
var acting: Control? = none
var open_to: Control? = none

pub live can_undo = @history.can_undo()
pub live can_redo = @history.can_redo()

// A browser says that a slider was let go after every repeat of a held key, so a repeat takes its
// use up again.
pub fn hear(event: Event) {
  match event {
    :pressed(control) | :let_go(control) => @in_use.swap_remove(control)
    :repeated(control) => @in_use.add(control)
    :turned_away => @open_to = none
  }
}

// Runs a control's handler, as part of the use that's under way, or else as the start of a new one.
pub fn use(control: Control, handle: fn()) {
  if not @in_use.has(control) { @open_to = none }
  @in_use.add(control)
  @acting = control
  handle()
  @acting = none
}

// Takes the card as it is just before each change.
pub fn record(before: Card) {
  joins = @acting is not none and @acting == @open_to
  if not joins { @history.record(before) }
  @open_to = @acting
}

// These two return false if there's no step to take.
pub fn go_back(edit card: Card) -> Bool {
  @open_to = none
  @history.undo(edit card)
}

pub fn go_forward(edit card: Card) -> Bool {
  @open_to = none
  @history.redo(edit card)
}

pub fn forget() {
  @open_to = none
  @history.clear()
}
