// The whole set of sheets, any of which can be taken up.
import widgets/dialog
import ../drawing/blueprint { Blueprint }
import ../drawing/fixtures { fixtures }
import ../drawing/fleet { fleet, place_of }
import ../drawing/marks { Mark, Shape }
import ../drawing/scenery { scenery }
import ../game
import ../office
import ../records
import ../rules/method { estimate_for }
import ../rules/plan { read_plan }
import ../rules/sheets { Sheet, sheets }

pub view Register(on.close) {
  // Choosing the sheet that's already on the board leaves it as it stands.
  fn choose(index: Size) {
    if not is_on_board(index) { game.turn_to(index) }
    on.close()
  }

  <dialog.Dialog class="register" aria-label="Drawing register" on.close={on.close()}>
    <header>
      <h2>"Drawing register: {records.approved_count} of {sheets.size} approved"</h2>
      <button on.click={on.close()}>"Close"</button>
    </header>
    <p class="group">
      <button
        on.click={
          office.enter()
          on.close()
        }
      >
        "Drawing office"
      </button>
      <small>"Further sheets may be drawn there."</small>
    </p>
    <div class="sheets">
      for index, sheet in sheets key index {
        <button aria-current={is_on_board(index)} on.click={choose(index)}>
          <Blueprint marks={thumbnail(sheet)} aria-hidden="true"/>
          <b>"{index + 1}. {sheet.title}"</b>
          <small>{standing(sheet, records.best_for(sheet))}</small>
        </button>
      }
    </div>
  </dialog.Dialog>
}

fn is_on_board(index: Size) -> Bool { index == game.sheet_index and not game.is_in_office }

fn standing(sheet: Sheet, best: Int?) -> Text {
  estimate = estimate_for(sheet)
  sluices = best else return "Estimate: {estimate.with_noun("sluice", "sluices")}"
  "✓ Best {sluices}, estimate {estimate}"
}

// At this size no lettering can be read, and the main lines need a broader pen.
fn thumbnail(sheet: Sheet) -> List<Mark> {
  start = read_plan(sheet.plan)
  marks = scenery(start.terrain) + fixtures(start) + fleet(start, start.bodies.map(place_of), Set())
  marks.filter_map(mark => {
    :shape(shape) = mark else return none
    is_main = shape.pen is some(:bold | :medium)
    some(Mark.shape(Shape { ..shape, pen: if is_main { :broad } else { shape.pen } }))
  })
}
