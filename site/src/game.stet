// The page's state: which sheet is on the board, and the session that's playing it.
import browser
import ./office
import ./play/demonstration { Demonstration }
import ./play/session { Order }
import ./rules/issued { Issued }
import ./rules/sheet { Sheet, standard_sheets }
import ./rules/voyage { Heading }
import ./saving/places
import ./saving/records
import ./saving/your_sheets
import ./sound

pub type Dialog = register | instructions

pub var sheet = records.last_sheet()
pub var session = places.recall(@sheet)
var demonstration: Demonstration? = none
pub var dialog: Dialog? = none

// While this is true, the session is paused and isn't on show.
pub var is_in_office = records.was_in_office()

pub live is_demonstrating = @demonstration is not none
pub live voyage = @session.logbook.voyage

// The sheets that Previous sheet, Next sheet and Proceed stay within. The office has none.
pub live series: List<Sheet> = match @sheet {
  :standard(_) if not @is_in_office => standard_sheets
  :issued(_) if not @is_in_office => your_sheets.all.map(own => Sheet.issued(own))
  else => []
}

pub live sheet_index = @series.find(@sheet)

pub fn neighbor(step: Int) -> Sheet? { @series.get(try @sheet_index + step) }

pub fn turn_to(wanted: Sheet) {
  change_session(wanted)
  @is_in_office = false
  records.note_visit(wanted)
}

fn change_session(wanted: Sheet) {
  @demonstration = none
  @sheet = wanted
  @session = places.recall(wanted)
}

pub fn is_on_board(wanted: Sheet) -> Bool { wanted == @sheet and not @is_in_office }

// Choosing the sheet that's already on the board leaves it as it stands.
pub fn choose(wanted: Sheet) {
  if not is_on_board(wanted) { turn_to(wanted) }
  close_dialog()
}

pub fn add_and_choose(own: Issued) {
  your_sheets.add(own)
  choose(:issued(own))
}

pub fn leave_for_office() {
  @demonstration = none
  @session.drop_all_but_position()
  @is_in_office = true
  records.note_office_visit()
}

pub fn demonstrate() {
  steps = @session.journal.size
  @demonstration = Demonstration.begin(edit @session, @sheet.method() else return)
  keep_play_since(steps)
}

pub fn take_over() { @demonstration = none }

tested claim if @dialog is not none or @is_in_office { @session.is_paused() }

pub fn open_dialog(wanted: Dialog) {
  @dialog = wanted
  @session.pause()
}

pub fn close_dialog() {
  @dialog = none
  if edit @demonstration is some(demonstration) { demonstration.prepare(edit @session) }
}

pub fn give(order: Order) {
  if @dialog is not none or @is_in_office { return }
  take_over()
  steps = @session.journal.size
  @session.give(order)
  handle_events()
  keep_play_since(steps)

  // An undo can lead back to an earlier finish, and its stamp.
  if order == :undo and @voyage.is_finished() { note_check() }
}

// Only a new step is saved, so that looking at a sheet can't replace another tab's play.
fn keep_play_since(steps: Size) {
  if @session.journal.size > steps { places.keep(@sheet, @session) }
}

fn handle_events() {
  for event in @session.take_events() {
    sound.play(event)
    if event == :delivered { note_delivery() }
  }
}

fn note_delivery() {
  @demonstration = none
  finish = @voyage
  if finish.stamp_kind() == :approved { records.note_delivery(@sheet, finish) }
  note_check()
}

fn note_check() {
  if @sheet is :trial(design, _) { office.note_finish(design.layout, @session.logbook.moves()) }
}

pub fn hover(partner: Size?) {
  if not @is_demonstrating { @session.hover(partner) }
}

pub fn release(heading: Heading) { @session.release(heading) }

task keep_time {
  run while @session.is_busy() or @is_demonstrating

  var last_frame = await Window.next_frame()
  loop {
    now = await Window.next_frame()

    // A hidden tab gets no frames, so a long gap counts as a short one.
    seconds = min(now - last_frame, 100.0) / 1000.0
    steps = @session.journal.size
    @session.advance(seconds)
    if @dialog is none and edit @demonstration is some(demonstration) {
      demonstration.advance(edit @session, seconds)
    }

    handle_events()
    keep_play_since(steps)
    last_frame = now
  }
}

// A sheet may be removed in this tab or in another.
task forget_removed_sheets {
  restart on your_sheets.all

  if @sheet is :issued(own) and not your_sheets.all.has(own) {
    // This tab may have saved a move before it heard of the removal.
    places.forget(@sheet)
    change_session(records.last_standard_sheet())
  }
}

task watch_page {
  document.on_visibilitychange(_ => if not Window.is_visible() { stop_play() })
  window.on_pagehide(_ => stop_play())
  window.on_pageshow(event => if event.persisted { catch_up() })
  await sleep(forever)
}

// Otherwise play would go on, and be saved over another tab's, when the page was next looked at.
fn stop_play() {
  @demonstration = none
  @session.pause()
}

// Back and Forward may wake the page just as it was left, however the sheet has been played since.
fn catch_up() {
  if @sheet is not :trial(_, _) { change_session(@sheet) }
}

// A key that's let go in another window is never reported.
task release_keys {
  loop {
    await Window.wait_for(["blur"])
    for heading in Heading.all { release(heading) }
  }
}
