// The margin of the draft.
import ../office
import ../rules/layout { blank, layout_of }
import ../rules/plan { read_plan }
import ../rules/sheets { sheets }

pub view OfficeMargin() {
  <aside class="office">
    <StartOver/>
    <section>
      <p>
        "Choose a tool and drag. Or move the pen with the arrow keys, and press Space at each end. "
        "Escape thinks better of it."
      </p>
    </section>
  </aside>
}

view StartOver() {
  var chosen = 0

  fn copy_sheet() { office.lay_out(layout_of(read_plan(sheets[@chosen].plan))) }

  <section>
    <h2>"Start over"</h2>
    <select aria-label="Sheet to copy" value={edit @chosen}>
      for index, sheet in sheets key index {
        <option value="{index}">"{index + 1}. {sheet.title}"</option>
      }
    </select>
    <div class="group">
      <button on.click={copy_sheet()}>"Copy sheet"</button>
      <button on.click={office.lay_out(blank)}>"Clear"</button>
    </div>
  </section>
}
