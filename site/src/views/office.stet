// The drawing office, which takes the place of the board, its controls and its margin.
import ../drawing/blueprint { Blueprint }
import ../drawing/sketch { cell_near, is_on_grid, pen_marks, preview, sketch }
import ../office
import ../rules/stroke { Stroke, Tool }
import ./board { point_of }
import ./office_margin { OfficeMargin }

pub view Office() {
  <Grid/>
  <p class="readout" role="status">
    if office.refusal is some(refusal) { <b>"{refusal} "</b> }
    if office.drag is some(stroke) { "{describe(stroke)} " }
    "Pen at column {office.pen.column}, {office.pen.height} m."
  </p>
  <Tools/>
  <OfficeMargin/>
}

fn describe(stroke: Stroke) -> Text {
  (low, high) = stroke.corners()
  "{stroke.tool.label} from ({low.column}, {low.height}) to ({high.column}, {high.height})."
}

view Grid() {
  live backdrop = sketch(office.draft.layout)
  live dragged = if office.drag is some(stroke) { preview(stroke) } else { [] }

  fn press(event: PointerEvent) {
    if event.button != 0 or not is_on_grid(point_of(event)) { return }
    office.begin_drag_by(event.id, cell_near(point_of(event)))
  }

  fn follow(event: PointerEvent) {
    is_hovering = office.drag is none and is_on_grid(point_of(event))
    if is_hovering or office.holder == event.id { office.move_pen(cell_near(point_of(event))) }
  }

  <div class="board">
    <div
      id="grid"
      role="application"
      aria-label="Drawing grid"
      tabindex="0"
      autofocus
      on.keydown.space.prevent={if not event.repeat { office.press_pen() }}
      on.keydown.enter.prevent={if not event.repeat { office.press_pen() }}
      on.pointerdown={press(event)}
      on.pointermove={follow(event)}
      on.pointerup={office.end_drag_by(event.id)}
      on.pointercancel={office.cancel_drag_by(event.id)}
    >
      <Blueprint
        marks={@backdrop + @dragged + pen_marks(office.pen)}
        role="img"
        aria-label="The draft, in section"
      />
    </div>
  </div>
}

view Tools() {
  <div class="controls">
    <div class="group tools" role="group" aria-label="Tools">
      for tool in Tool.all {
        <button
          aria-label={tool.label}
          aria-pressed={tool == office.tool}
          on.click={office.choose_tool(tool)}
        >
          {tool.label} <kbd>"{Int(tool) + 1}"</kbd>
        </button>
      }
    </div>
    <div class="group">
      <button aria-label="Undo" disabled={not office.desk.can_undo()} on.click={office.undo()}>
        "Undo" <kbd>"Z"</kbd>
      </button>
      <button on.click={office.begin_trial()}>"Trial"</button>
      <button class="primary" disabled={office.issuable is none} on.click={office.issue()}>
        "Issue"
      </button>
    </div>
  </div>
}
