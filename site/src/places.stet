// The player's place on each sheet. Each has its own key in the browser's storage, so that neither
// a save in another tab nor a damaged one can touch a second sheet.
import json
import storage
import ./play/place { read_place, write_place }
import ./play/session { Session }
import ./rules/issued { Design }
import ./rules/print { Print }

// A place that the browser has refused to save, and what it held under that key at the time.
data Refused { text: Text, last_saved: Text? }

// These are by key, and last for the visit.
var unsaved = Map<Text, Refused>()

// A trial has none, since it isn't kept.
fn key_of(sheet: Print) -> Text? {
  match sheet {
    :standard(_) => "place/standard/{sheet.title()}"
    :issued(own) => "place/issued/{json.encode(own.design)}"
    :trial(_, _) => none
  }
}

pub proof fn no_two_sheets_share_a_key(one: Print, other: Print, key: Text) {
  require key_of(one) == key and key_of(other) == key

  claim match (one, other) {
    (:standard(first), :standard(second)) => first == second
    (:issued(first), :issued(second)) => {
      // No two designs are written alike, since each reads back as itself.
      read_back = json.try_decode<Design>(json.encode(first.design))
      read_back == first.design and first.design == second.design
    }
    else => false
  }

  if one is :issued(first) and other is :issued(second) {
    prove json.encode(first.design) == json.encode(second.design)
  }
}

pub fn keep(sheet: Print, session: Session) {
  // Only this sheet's key is written, in the browser or among the places that it has refused.
  claim before Storage.set(_, written, _) { key_of(sheet) == written }
  claim every other: Text {
    key_of(sheet) == other or @unsaved.get(other) == (old @unsaved).get(other)
  }

  key = key_of(sheet) else return
  text = write_place(session)
  if @unsaved.has(key) or not Storage.set(:local, key, text) {
    @unsaved[key] = Refused { text, last_saved: Storage.get(:local, key) }
  }
}

pub fn forget(sheet: Print) {
  claim before Storage.set(_, written, _) { key_of(sheet) == written }

  key = key_of(sheet) else return
  @unsaved.swap_remove(key)

  // This takes no room, so it's refused only where nothing can be read either.
  _ = Storage.set(:local, key, none)
}

// The sheet as it was last played, in any tab, or else at its start.
pub fn recall(sheet: Print) -> Session { kept_session(sheet) else Session(sheet.start()) }

fn kept_session(sheet: Print) -> Session? {
  key = try key_of(sheet)
  read_place(sheet.start(), refused_text(key) else try Storage.get(:local, key))
}

// If another page has saved this sheet since, its play is the later one. This page may not have
// heard of that, since it hears nothing while it's in the back/forward cache.
fn refused_text(key: Str) -> Text? {
  refused = try @unsaved.get(key)
  if refused.last_saved == Storage.get(:local, key) { refused.text } else { none }
}

// Only a slot can give the usual notice of a failed save, and take it down again. A slot's key is
// fixed, so each refused place has a view, which draws nothing and saves it until that works.
pub view Retries() {
  for key in @unsaved.keys() { <Retry name={key}/> }
}

view Retry(name: Text) {
  live slot = storage.slot(name, "", from_text: it => Text(it), to_text: it => it)
  live other_tabs = storage.watch(name, on.outside_change: give_way())

  fn give_way() {
    if refused_text(name) is none { @unsaved.swap_remove(name) }
  }

  task save {
    restart on @unsaved.get(name)

    @slot.set(refused_text(name) else return)
    if not @slot.has_failed { @unsaved.swap_remove(name) }
  }
}
