// A player's place on one sheet, as it's saved.
import json { Json }
import ../rules/journal { Step }
import ../rules/terrain { Spot }
import ../rules/voyage { Voyage }
import ./session { Session }

// A journal may well replay on some other layout, so `spots` says where it has to leave each body.
data Place { journal: List<Step>, spots: List<Spot>, facing_left: Set<Size> }
Place is Json { is_saved = true }

pub fn write_place(session: Session) -> Text {
  json.encode(Place {
    journal: session.journal,
    spots: spots_on_return(session),
    facing_left: session.facing_left,
  })
}

// Returns none if the text is unreadable, or doesn't fit the sheet that has this start.
pub fn read_place(start: Voyage, text: Str) -> Session? {
  place = try json.try_decode<Place>(text)
  session = try Session.resume(start, place.journal, place.facing_left)
  if spots_on_return(session) == place.spots { session } else { none }
}

fn spots_on_return(session: Session) -> List<Spot> {
  voyage = if session.voyage().is_finished() { session.logbook.start } else { session.voyage() }
  voyage.bodies.map(body => body.spot())
}
