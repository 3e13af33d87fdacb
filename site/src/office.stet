// The drawing office's state: the draft, and the pen that's drawing it.
import storage
import ./game
import ./rules/draft { Desk, Draft, Note, Title }
import ./rules/layout { Cell, GridColumn, GridHeight, Layout }
import ./rules/stroke { Stroke, Tool }
import ./rules/voyage { Move }

live saved = storage.slot("draft", Draft {}, on.outside_change: follow_other_tab())

pub var desk = Desk(@saved.value)
pub var tool = Tool.rock
pub var pen = Cell { column: 1, height: 0 }

// Where the drag that's under way began.
var anchor: Cell? = none

// The mouse or finger that's dragging. Any other is ignored until it lifts.
pub var holder: Int? = none

// Why the last thing that was asked for wasn't done.
pub var refusal: Text? = none

pub live draft = @desk.draft
pub live issuable = @draft.issued()
pub live drag = @anchor.map(from => Stroke { tool: @tool, from, to: @pen })

fn follow_other_tab() { @desk.take_up(@saved.value) }

pub fn enter() {
  // The grid never heard the lift of a pointer that was down when the office was left.
  if not game.is_in_office { @holder = none }
  lift_pen()
  game.turn_to_office()
}

pub fn choose_tool(wanted: Tool) {
  lift_pen()
  @tool = wanted
}

pub fn move_pen(cell: Cell) { @pen = cell }

pub fn step_pen(across: Int, up: Int) {
  column = GridColumn.of(@pen.column + across) else return
  height = GridHeight.of(@pen.height + up) else return
  @pen = Cell { column, height }
}

// By keyboard, one press begins a drag and the next ends it. A ship needs only one.
pub fn press_pen() {
  was_dragging = @anchor is not none
  if not was_dragging { begin_drag() }
  if was_dragging or @tool == :ship { end_drag() }
}

pub fn begin_drag_by(pointer: Int, cell: Cell) {
  if @holder is not none { return }
  @holder = pointer
  @pen = cell
  begin_drag()
}

pub fn end_drag_by(pointer: Int) {
  if @holder != pointer { return }
  @holder = none
  end_drag()
}

pub fn cancel_drag_by(pointer: Int) {
  if @holder != pointer { return }
  @holder = none
  lift_pen()
}

fn begin_drag() {
  @refusal = none
  @anchor = @pen
}

fn end_drag() {
  stroke = @drag else return
  lay_out(stroke.drawn_on(@draft.layout))
}

// Gives up any drag, without drawing it.
pub fn lift_pen() {
  @refusal = none
  @anchor = none
}

pub fn lay_out(layout: Layout) {
  lift_pen()
  if @desk.lay_out(layout) is some(fault) {
    @refusal = "Edit refused. {fault.reason()}"
  } else {
    @saved.set(@draft)
  }
}

pub fn undo() {
  lift_pen()
  @desk.undo()
  @saved.set(@draft)
}

pub fn set_title(title: Title) { revise(Draft { ..@draft, title }) }

pub fn set_note(index: Size, note: Note) {
  var notes = @draft.notes
  notes[index] = note
  revise(Draft { ..@draft, notes })
}

fn revise(revised: Draft) {
  @desk.take_up(revised)
  @saved.set(revised)
}

pub fn begin_trial() {
  lift_pen()
  start = @draft.layout.start() catch fault {
    @refusal = "Trial refused. {fault.reason()}"
    return
  }

  game.turn_to(:trial(@draft.design(), start))
}

pub fn issue() { game.add_and_choose(@issuable else return) }

pub fn note_finish(layout: Layout, moves: [Move]) {
  @desk.note_finish(layout, moves)
  @saved.set(@draft)
}
