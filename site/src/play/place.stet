// A player's place on one sheet, as it's saved.
import json { Json }
import ../rules/journal { Step }
import ../rules/terrain { Spot }
import ../rules/voyage { Voyage }
import ./session { Session }

// A journal may well replay on some other layout, so `spots` says where it has to leave each body.
data Place { journal: List<Step>, spots: List<Spot>, facing_left: Set<Size> }
Place is Json { is_saved = true }

pub fn write_place(session: Session) -> Text {
  json.encode(Place {
    journal: session.journal,
    spots: spots_on_return(session),
    facing_left: session.facing_left,
  })
}

// Returns none if the text is unreadable, or doesn't fit the sheet that has this start.
pub fn read_place(start: Voyage, text: Str) -> Session? {
  place = try json.try_decode<Place>(text)
  session = try Session.resume(start, place.journal, place.facing_left)
  if spots_on_return(session) == place.spots { session } else { none }
}

fn spots_on_return(session: Session) -> List<Spot> {
  voyage = if session.voyage().is_finished() { session.logbook.start } else { session.voyage() }
  voyage.bodies.map(body => body.spot())
}

// The whole logbook comes back: every ship and basin, the helm, the count, the engineer's share,
// the revisions and the undos.
pub proof fn an_unfinished_sheet_comes_back_as_it_stood(session: Session) {
  require not session.voyage().is_finished()

  claim if reopened(session) returns found {
    found is some(back)
      and back.voyage().bodies == session.voyage().bodies
      and identical(back.logbook, session.logbook)
      and back.is_paused()
  }
}

pub proof fn a_finished_sheet_comes_back_at_its_start(session: Session) {
  require session.voyage().is_finished()

  claim if reopened(session) returns found {
    found is some(back)
      and back.voyage() == session.logbook.start
      and back.logbook.revisions == session.logbook.revisions
      and back.is_paused()
  }
}

fn reopened(session: Session) -> Session? {
  read_place(session.logbook.start, write_place(session))
}
