// The sheet that's on the board, and the session that's playing it. Other files can change the
// session only through `change`, so no play goes unsaved.
import ./office
import ./play/session { Session }
import ./rules/sheet { Sheet }
import ./saving/places
import ./saving/records
import ./sound

pub var sheet = records.last_sheet()
pub var session = places.recall(@sheet)
pub live voyage = @session.logbook.voyage

// Puts a sheet on the board, as it was last played.
pub fn load(wanted: Sheet) {
  @sheet = wanted
  @session = places.recall(wanted)
}

// Makes a change to the session, and then sounds and saves whatever came of it.
pub fn change(make_change: fn(edit Session)) {
  steps = @session.journal.size
  make_change(edit @session)
  for event in @session.take_events() {
    sound.play(event)
    if event == :delivered { note_delivery() }
  }

  // Only a new step is saved, so that looking at a sheet can't replace another tab's play.
  if @session.journal.size > steps { places.keep(@sheet, @session) }
}

fn note_delivery() {
  finish = @voyage
  if finish.stamp_kind() == :approved { records.note_delivery(@sheet, finish) }
  check_draft()
}

// A trial that stands finished checks the draft.
pub fn check_draft() {
  if @sheet is :trial(design, _) and @voyage.is_finished() {
    office.note_finish(design.layout, @session.logbook.moves())
  }
}
