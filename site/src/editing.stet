// The tool that's in use, the piece that's selected, and the drag that's under way.
import ./rules/vector { Vector, distance }
import ./session
import ./targets { Piece, Target, Tool }

// `offset` leads from the pointer to the piece, so that the piece doesn't jump when it's picked up.
data Grip { piece: Piece, pointer: Int, start: Vector, offset: Vector, has_moved: Bool = false }

// A corner is known by its number, which only holds while the cliff has as many corners.
data Choice { piece: Piece, corner_count: Size }

pub var tool = Tool.bolts
var chosen: Choice? = none
var last_grip: Grip? = none

// Undo, or another tab, can take away what was selected or held.
pub live selected = if @chosen is some(choice) and choice.stands() { choice.piece } else { none }

live grip = if session.is_drafting { @last_grip } else { none }
pub live is_dragging = @grip is not none

pub fn use_tool(next: Tool) {
  if next == @tool { return }
  cancel_drag()
  (@tool, @chosen) = (next, none)
}

pub fn select(piece: Piece?) {
  corner_count = session.plan.cliff.corners.size
  @chosen = piece.map(it => Choice { piece: it, corner_count })
}

fn Choice.stands(self) -> Bool {
  targets.exists(session.plan, @piece)
    and (@piece is not :corner(_) or @corner_count == session.plan.cliff.corners.size)
}

pub fn start_drag(target: Target, pointer: Int, place: Vector) {
  if @is_dragging { return }
  var plan = copy session.plan
  piece = targets.pick_up(edit plan, target) catch refusal { return session.explain(refusal) }
  session.set_draft(plan)
  select(piece)
  @last_grip = Grip {
    piece,
    pointer,
    start: place,
    offset: targets.position(session.crag, piece) - place,
  }
}

// A press that wobbles by less than `slop` millimeters is only a click.
pub fn drag_to(pointer: Int, place: Vector, slop: F64) {
  held = @grip else return
  if held.pointer != pointer or (not held.has_moved and distance(held.start, place) < slop) {
    return
  }

  @last_grip = Grip { ..held, has_moved: true }

  // Where the rock would be unsound, the corner waits at the last place where it wasn't.
  session.set_draft(targets.moved(session.crag, held.piece, place + held.offset) catch _ { return })
}

pub fn finish_drag(pointer: Int) {
  held = @grip else return
  if held.pointer != pointer { return }
  session.replace_plan(copy session.plan)
  focus(held.piece)
}

pub fn cancel_drag() { session.set_draft(none) }

fn focus(piece: Piece) {
  select(piece)
  Window.focus(targets.handle_id(piece))
}

pub fn add(target: Target) {
  cancel_drag()
  var plan = copy session.plan
  piece = targets.pick_up(edit plan, target) catch refusal { return session.explain(refusal) }
  session.replace_plan(plan)
  focus(piece)
}

pub fn nudge(piece: Piece, step: Vector) {
  if @is_dragging { return }
  session.replace_plan(targets.nudged(session.crag, piece, step) catch _ { return })

  // A bolt that passes another is drawn afresh, which would lose the focus.
  focus(piece)
}

pub fn remove_selected() {
  if @is_dragging { return }
  before = copy session.plan
  match @selected {
    some(:bolt(id)) => session.change(it => it.remove_bolt(id))
    some(:corner(index)) if session.plan.cliff.can_lose(index) =>
      session.change(it => it.remove_corner(index))
    else => return
  }

  if session.plan != before { @chosen = none }
}

pub fn toggle_sharp() {
  if @is_dragging { return }
  some(:corner(index)) = @selected else return
  session.change(it => it.set_sharp(index, not it.cliff.corners[index].is_sharp))
}
