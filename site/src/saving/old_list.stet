// Earlier versions saved all of a player's own sheets as one list. That's still read, and a sheet
// can be taken off it, but nothing is ever added.
import json { Json }
import storage
import ../rules/issued { Design, Issued }
import ../rules/shelf { Entry, Shelf }
import ./your_sheets

data OldEntry is Json { design: Design, best: Int? = none }
data OldList is Json { entries: List<OldEntry> = [] }
data UnreadList is Json { entries: List<json.RawJson> }

live slot =
  storage.slot("shelf", OldList {}, from_text: read_list, on.outside_change: your_sheets.refresh())

pub live shelf = Shelf(@slot.value.entries.map(it => Entry { design: it.design, best: it.best }))

pub fn remove(sheet: Issued) {
  if @shelf.has(sheet.design) { @slot.change(it => it.remove(sheet)) }
}

// A slot holds on to a change that the browser refused, and saves it along with the next one. So a
// change that does nothing is the way to try again.
pub fn retry_removals() {
  if @slot.has_failed {
    @slot.change(_ => {})
  }
}

// The entries are read one by one, so that a damaged one doesn't take the others with it.
fn read_list(text: Str) -> OldList? {
  unread = try json.try_decode<UnreadList>(text)
  OldList { entries: unread.entries.filter_map(entry => json.try_decode<OldEntry>(entry.text())) }
}

fn OldList.remove(edit self, sheet: Issued) {
  // It goes with its best. All the others stay, in their order and with theirs.
  claim @entries == (old @entries).filter(entry => entry.design != sheet.design)

  @entries.retain(entry => entry.design != sheet.design)
}
