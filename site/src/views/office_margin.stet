// The margin of the draft.
import ../office
import ../rules/draft { Note, Title }
import ../rules/issued { max_note, max_title }
import ../rules/layout { blank, layout_of }
import ../rules/sheet { Sheet, standard_sheets }
import ../saving/your_sheets

pub view OfficeMargin() {
  <aside class="office">
    <Standing/>
    <Wording/>
    <StartOver key={your_sheets.all.size}/>
    <section>
      <p>
        "Choose a tool and drag. Or move the pen with the arrow keys, and press Space at each end. "
        "Escape thinks better of it."
      </p>
    </section>
  </aside>
}

view Standing() {
  <section>
    if office.issuable is not none {
      <h2>"✓ Checked"</h2>
    } else {
      <h2>"Not checked"</h2>
      <p>"This layout may be issued once you have finished a trial of it."</p>
    }
  </section>
}

view Wording() {
  var refusal = ""

  fn retitle(text: Str) {
    @refusal = ""
    if Title.of(text) is some(title) { return office.set_title(title) }
    @refusal = "A title has {max_title} characters at most."
  }

  fn annotate(index: Size, text: Str) {
    @refusal = ""
    if Note.of(text) is some(note) { return office.set_note(index, note) }
    @refusal = "A note has {max_note} characters at most."
  }

  <section>
    <h2>"Title and notes"</h2>
    <input
      aria-label="Title"
      placeholder="Untitled"
      value={office.draft.title[..]}
      on.input={retitle(value)}
    />
    for index, note in office.draft.notes key index {
      name = "Note {index + 1}"
      <input
        aria-label={name}
        placeholder={name}
        value={note[..]}
        on.input={annotate(index, value)}
      />
    }
    <p role="alert">{@refusal}</p>
  </section>
}

view StartOver() {
  var chosen = 0
  live choices = standard_sheets + your_sheets.all.map(own => Sheet.issued(own))

  fn copy_sheet() { office.lay_out(layout_of(@choices[@chosen].start())) }

  <section>
    <h2>"Start over"</h2>
    <select aria-label="Sheet to copy" value={edit @chosen}>
      for index, sheet in @choices key index {
        own_number = index + 1 - standard_sheets.size
        number = if sheet is :issued(_) { "Your sheet {own_number}" } else { "{index + 1}" }
        <option value="{index}">"{number}. {sheet.title()}"</option>
      }
    </select>
    <div class="group">
      <button on.click={copy_sheet()}>"Copy sheet"</button>
      <button on.click={office.lay_out(blank)}>"Clear"</button>
    </div>
  </section>
}
