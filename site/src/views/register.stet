// The whole set of sheets, any of which can be taken up.
import widgets/dialog
import ../drawing/blueprint { Blueprint }
import ../drawing/fixtures { fixtures }
import ../drawing/fleet { fleet }
import ../drawing/marks { Mark, Shape }
import ../drawing/positions { place_of }
import ../drawing/scenery { scenery }
import ../game
import ../office
import ../rules/issued { Issued }
import ../rules/sheet { Sheet, standard_sheets }
import ../saving/records
import ../saving/your_sheets
import ./copy_link { CopyLink }

pub view Register(on.close) {
  <dialog.Dialog class="register" aria-label="Drawing register" on.close={on.close()}>
    <header>
      <h2>"Drawing register: {records.approved_count} of {standard_sheets.size} approved"</h2>
      <button on.click={on.close()}>"Close"</button>
    </header>
    <p class="group">
      <button
        on.click={
          office.enter()
          on.close()
        }
      >
        "Drawing office"
      </button>
      <small>"Further sheets may be drawn there."</small>
    </p>
    <div class="sheets">
      for index, sheet in standard_sheets key index {
        <Card sheet={sheet} number={index + 1}/>
      }
    </div>
    if your_sheets.all.size > 0 { <YourSheets/> }
  </dialog.Dialog>
}

action ask_to_remove(sheet: Issued) {
  skip if running

  is_sure = await dialog.confirm(
    "Remove this sheet?",
    detail: "“{sheet.design.title}” will be withdrawn, with its best.",
    accept: "Remove",
    is_destructive: true,
  )
  if is_sure { your_sheets.remove(sheet) }
}

view YourSheets() {
  <h2>"Your sheets"</h2>
  <div class="sheets yours">
    for index, sheet in your_sheets.all key index {
      <div>
        <Card sheet={:issued(sheet)} number={index + 1}/>
        <div class="group" role="group" aria-label={sheet.design.title}>
          <CopyLink key={sheet.design} sheet={sheet}/>
          <button on.click={ask_to_remove(sheet)}>"Remove"</button>
        </div>
      </div>
    }
  </div>
}

view Card(sheet: Sheet, number: Int) {
  <button class="sheet" aria-current={game.is_on_board(sheet)} on.click={game.choose(sheet)}>
    <Blueprint marks={thumbnail(sheet)} aria-hidden="true"/>
    <b>"{number}. {sheet.title()}"</b>
    <small>{standing(sheet, records.best_for(sheet))}</small>
  </button>
}

fn standing(sheet: Sheet, best: Int?) -> Text {
  estimate = sheet.estimate() else panic("a trial is in the register")
  sluices = best else return "Estimate: {estimate.with_noun("sluice", "sluices")}"
  "✓ Best {sluices}, estimate {estimate}"
}

// At this size no lettering can be read, and the main lines need a broader pen.
fn thumbnail(sheet: Sheet) -> List<Mark> {
  start = sheet.start()
  marks = scenery(start.terrain) + fixtures(start) + fleet(start, start.bodies.map(place_of), Set())
  marks.filter_map(mark => {
    :shape(shape) = mark else return none
    is_main = shape.pen is some(:bold | :medium)
    some(Mark.shape(Shape { ..shape, pen: if is_main { :broad } else { shape.pen } }))
  })
}
