// Texts in the browser's storage, each under a key of its own. One that the browser refuses lasts
// for the visit, with the usual notice.
import storage

data Refused {
  text: Text,

  // What the browser held under that key when it refused the text.
  last_saved: Text?,

  // `Retry` saves whenever this record changes, so raising this has the same text tried again.
  retries: Int = 0,
}

var unsaved = Map<Text, Refused>()

pub fn get(key: Str) -> Text? { refused_text(key) else try Storage.get(:local, key) }

// The text under each key that starts with the prefix.
pub fn all(prefix: Str) -> Map<Text, Text> {
  var texts = Map<Text, Text>()
  for key in Storage.keys(:local) + @unsaved.keys() {
    if key.starts_with(prefix) { texts[key] = get(key) else continue }
  }

  texts
}

// If another page has saved under this key since, its text is the later one. This page may not have
// heard of that, since it hears nothing while it's in the back/forward cache.
fn refused_text(key: Str) -> Text? {
  refused = try @unsaved.get(key)
  if refused.last_saved == Storage.get(:local, key) { refused.text } else { none }
}

pub fn set(key: Str, text: Str) {
  // Only this key is written, in the browser or among the texts that it has refused.
  claim before Storage.set(_, written, _) { written == key }
  claim every other: Text {
    other == key or @unsaved.get(other) == (old @unsaved).get(other)
  }

  if @unsaved.has(key) or not Storage.set(:local, key, text) {
    @unsaved[key] = Refused { text, last_saved: Storage.get(:local, key) }
  }
}

pub fn remove(key: Str) {
  claim before Storage.set(_, written, _) { written == key }

  @unsaved.swap_remove(key)

  // This takes no room, so it's refused only where nothing can be read either.
  _ = Storage.set(:local, key, none)
}

// Has the refused texts under this prefix tried again, once the event is over. Otherwise one is
// tried only when its own key is next set.
pub fn retry(prefix: Str) {
  for key, edit refused in @unsaved {
    if key.starts_with(prefix) { refused.retries += 1 }
  }
}

// Only a slot can give the usual notice of a failed save, and take it down again. A slot's key is
// fixed, so each refused text has a view, which draws nothing and saves it until that works.
pub view Retries() {
  for key in @unsaved.keys() { <Retry name={key}/> }
}

view Retry(name: Text) {
  live slot = storage.slot(name, "", from_text: it => Text(it), to_text: it => it)
  live other_tabs = storage.watch(name, on.outside_change: give_way())

  fn give_way() {
    if refused_text(name) is none { @unsaved.swap_remove(name) }
  }

  task save {
    // That changes with each new text, and with each call of `retry`.
    restart on @unsaved.get(name)

    @slot.set(refused_text(name) else return)
    if not @slot.has_failed { @unsaved.swap_remove(name) }
  }
}
