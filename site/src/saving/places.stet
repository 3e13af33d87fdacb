// The player's place on each sheet. Each has its own key in the browser's storage, so that neither
// a save in another tab nor a damaged one can touch a second sheet.
import json
import ../play/place { read_place, write_place }
import ../play/session { Session }
import ../rules/issued { Design }
import ../rules/sheet { Sheet }
import ./saves

// A trial has none, since it isn't kept.
fn key_of(sheet: Sheet) -> Text? {
  match sheet {
    :standard(_) => "place/standard/{sheet.title()}"
    :issued(own) => "place/issued/{json.encode(own.design)}"
    :trial(_, _) => none
  }
}

pub proof fn no_two_sheets_share_a_key(one: Sheet, other: Sheet, key: Text) {
  require key_of(one) == key and key_of(other) == key

  claim match (one, other) {
    (:standard(first), :standard(second)) => first == second
    (:issued(first), :issued(second)) => {
      // No two designs are written alike, since each reads back as itself.
      read_back = json.try_decode<Design>(json.encode(first.design))
      read_back == first.design and first.design == second.design
    }
    else => false
  }

  if one is :issued(first) and other is :issued(second) {
    prove json.encode(first.design) == json.encode(second.design)
  }
}

pub fn keep(sheet: Sheet, session: Session) {
  // Only this sheet's key is written, in the browser or among the places that it has refused.
  claim before Storage.set(_, written, _) { key_of(sheet) == written }
  claim before saves.set(written, _) { key_of(sheet) == written }

  saves.set(key_of(sheet) else return, write_place(session))
}

pub fn forget(sheet: Sheet) {
  claim before Storage.set(_, written, _) { key_of(sheet) == written }

  saves.remove(key_of(sheet) else return)
}

// The sheet as it was last played, in any tab, or else at its start.
pub fn recall(sheet: Sheet) -> Session { kept_session(sheet) else Session(sheet.start()) }

fn kept_session(sheet: Sheet) -> Session? {
  read_place(sheet.start(), try saves.get(try key_of(sheet)))
}
