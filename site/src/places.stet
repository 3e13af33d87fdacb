// The player's place on each sheet. Each has its own key in the browser's storage, so that neither
// a save in another tab nor a damaged one can touch a second sheet.
import json
import ./play/place { read_place, write_place }
import ./play/session { Session }
import ./rules/print { Print }

// The places that the browser has refused to save, by key. They last for the visit.
var unsaved = Map<Text, Text>()

// A trial has none, since it isn't kept.
fn key_of(sheet: Print) -> Text? {
  match sheet {
    :standard(_) => "place/standard/{sheet.title()}"
    :issued(own) => "place/issued/{json.encode(own.design)}"
    :trial(_, _) => none
  }
}

pub fn keep(sheet: Print, session: Session) {
  key = key_of(sheet) else return
  text = write_place(session)
  if Storage.set(:local, key, text) { _ = @unsaved.swap_remove(key) } else { @unsaved[key] = text }
}

pub fn forget(sheet: Print) {
  key = key_of(sheet) else return
  @unsaved.swap_remove(key)

  // This takes no room, so it's refused only where nothing can be read either.
  _ = Storage.set(:local, key, none)
}

// The sheet as it was last played, in any tab, or else at its start.
pub fn recall(sheet: Print) -> Session { kept_session(sheet) else Session(sheet.start()) }

fn kept_session(sheet: Print) -> Session? {
  key = try key_of(sheet)
  read_place(sheet.start(), @unsaved.get(key) else try Storage.get(:local, key))
}
