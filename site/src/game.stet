// What a player does with the board: turns to a sheet or the office, gives orders, or hands over to
// the engineer.
import ./current
import ./dialogs
import ./play/demonstration { Demonstration }
import ./play/session { Order }
import ./rules/issued { Issued }
import ./rules/sheet { Sheet, standard_sheets }
import ./rules/voyage { Heading }
import ./saving/places
import ./saving/records
import ./saving/your_sheets

// While this is true, the session is paused and isn't on show.
pub var is_in_office = records.was_in_office()
var demonstration: Demonstration? = none

pub live is_demonstrating = @demonstration is not none

// The sheets that Previous sheet, Next sheet and Proceed stay within. The office has none.
pub live series: List<Sheet> = match current.sheet {
  :standard(_) if not @is_in_office => standard_sheets
  :issued(_) if not @is_in_office => your_sheets.all.map(own => Sheet.issued(own))
  else => []
}

pub live sheet_index = @series.find(current.sheet)

tested claim if dialogs.shown is not none or @is_in_office { current.session.is_paused() }

pub fn neighbor(step: Int) -> Sheet? { @series.get(try @sheet_index + step) }

pub fn is_on_board(wanted: Sheet) -> Bool { wanted == current.sheet and not @is_in_office }

pub fn turn_to(wanted: Sheet) {
  put_on_board(wanted)
  @is_in_office = false
  records.note_visit(wanted)
}

// Unlike `turn_to`, this isn't a visit, and doesn't leave the office.
pub fn put_on_board(wanted: Sheet) {
  end_demonstration()
  current.load(wanted)
}

// Choosing the sheet that's already on the board leaves it as it stands.
pub fn choose(wanted: Sheet) {
  if not is_on_board(wanted) { turn_to(wanted) }
  dialogs.close()
}

pub fn add_and_choose(own: Issued) {
  your_sheets.add(own)
  choose(:issued(own))
}

pub fn turn_to_office() {
  end_demonstration()
  current.change((edit session) => session.drop_all_but_position())
  @is_in_office = true
  records.note_office_visit()
}

// A sheet may be removed in this tab or in another.
task forget_removed_sheets {
  restart on your_sheets.all

  if current.sheet is :issued(own) and not your_sheets.all.has(own) {
    // This tab may have saved a move before it heard of the removal.
    places.forget(current.sheet)
    put_on_board(records.last_standard_sheet())
  }
}

pub fn give(order: Order) {
  if dialogs.shown is not none or @is_in_office { return }
  end_demonstration()
  current.change((edit session) => session.give(order))

  // An undo can lead back to an earlier finish, and its stamp.
  if order == :undo { current.check_draft() }
}

pub fn hover(partner: Size?) {
  if not @is_demonstrating { current.change((edit session) => session.hover(partner)) }
}

pub fn release(heading: Heading) { current.change((edit session) => session.release(heading)) }

pub fn pause() { current.change((edit session) => session.pause()) }

// A demonstration waits behind a dialog, though the move that's playing out doesn't.
pub fn advance(seconds: F64) {
  current.change((edit session) => {
    session.advance(seconds)
    if dialogs.shown is none and edit @demonstration is some(demonstration) {
      demonstration.advance(edit session, seconds)
    }
  })

  if current.voyage.is_finished() { end_demonstration() }
}

pub fn demonstrate() {
  method = current.sheet.method() else return
  current.change((edit session) => @demonstration = Demonstration.begin(edit session, method))
}

// Gives the engineer's next dashed line its full time in view.
pub fn resume_demonstration() {
  current.change((edit session) => {
    if edit @demonstration is some(demonstration) { demonstration.prepare(edit session) }
  })
}

pub fn end_demonstration() { @demonstration = none }
