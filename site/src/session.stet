// The plan that's being worked on, its history, and all that follows from it.
import storage
import extra/undo { History }
import widgets/dialog
import widgets/toasts
import ./examples { Example }
import ./rules/climb { Climb }
import ./rules/crag { Crag }
import ./rules/face { Face }
import ./rules/measurements/mistake { Mistake }
import ./rules/measurements/reading
import ./rules/measurements/writing
import ./rules/plan { Plan, Refusal }
import ./rules/sheet { Sheet }
import ./words

live saved = storage.slot("plan", Example.tufa_roof.plan(), on.outside_change: start_afresh())
var history = History<Plan>.new(200)

// While something is being dragged, the page shows a draft. It becomes one step when it's let go,
// and any other change drops it.
var draft: Plan? = none

pub live plan = @draft else @saved.value
pub live is_drafting = @draft is not none
pub live can_undo = @history.can_undo()
pub live can_redo = @history.can_redo()

pub live crag = Crag(@plan)
pub live climb = Climb.of(@crag)

// This leaves out the draft, so that the picture holds still during a drag.
pub live sheet =
  Sheet.around(@saved.value.cliff, Face(@saved.value.cliff).belay_point(@saved.value.belay_x))

// Whether to say that the page opened on an example because the saved route couldn't be read.
pub var shows_unreadable_notice = @saved.is_unreadable

pub fn dismiss_notice() { @shows_unreadable_notice = false }

// Undoing past another tab's change would erase it.
fn start_afresh() {
  dismiss_notice()
  @history.clear()
  @draft = none
}

pub fn set_draft(take next: Plan?) { @draft = next }

pub fn replace_plan(next: Plan) {
  @draft = none
  if next == @saved.value { return }
  dismiss_notice()
  @history.record(@saved.value)
  @saved.set(next)
}

// Puts another route in this one's place, and returns false if the person would rather keep theirs.
// Undo doesn't outlast the tab, so they're asked unless theirs is just an example.
pub fn open_route(take next: Plan, question: Text) -> Bool {
  is_own_work = not Example.all.any(example => example.plan() == @saved.value)
  if is_own_work and next != @saved.value {
    detail = "It takes the place of the route that's saved in this browser."
    if not await dialog.confirm(question, detail: detail, accept: "Open it", decline: "Keep mine") {
      return false
    }
  }

  // It may be the very example that's standing in, which is no change.
  dismiss_notice()
  replace_plan(next)
  true
}

// Puts the route that the text describes in this one's place, as one step.
pub fn use_measurements(text: Str) fails Mistake {
  // Text that's refused changes nothing.
  claim if fails { replace_plan never called }
  claim before replace_plan(route) { reading.read(text) returned route }

  next = reading.read(text, @saved.value.kit)

  // The same route might only slide across the sketch, which would be a step that does nothing.
  if writing.write(next) != writing.write(@saved.value) { replace_plan(next) }
}

// Makes a change as one step, or says why it was refused.
pub fn change(make_change: fn(edit Plan) fails Refusal) {
  var next = copy @saved.value
  make_change(edit next) catch refusal { return explain(refusal) }
  replace_plan(next)
}

pub fn explain(refusal: Refusal) { toasts.show(words.reason(refusal)) }

// In the middle of a drag, this takes back just the drag.
pub fn undo() {
  if @draft.take() is not none { return }
  var earlier = copy @saved.value
  if @history.undo(edit earlier) { @saved.set(earlier) }
}

pub fn redo() {
  @draft = none
  var later = copy @saved.value
  if @history.redo(edit later) { @saved.set(later) }
}
