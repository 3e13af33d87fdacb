// A player's own sheets and their bests, in the order that they were added, as they're saved.
import json { Json }
import ./issued { Design, Issued }

pub data Entry is Json { design: Design, best: Int? = none }

pub type Shelf { pub readonly entries: List<Entry> = [] }
pub Shelf is Json

pub fn Shelf.new() -> Shelf { Shelf {} }

data UnreadShelf is Json { entries: List<json.RawJson> }

// The entries are read one by one, so that a damaged one doesn't take the others with it.
pub fn read_shelf(text: Str) -> Shelf? {
  unread = try json.try_decode<UnreadShelf>(text)
  Shelf { entries: unread.entries.filter_map(entry => json.try_decode<Entry>(entry.text())) }
}

pub fn Shelf.best_for(self, sheet: Issued) -> Int? {
  (try @entries.first_where(entry => entry.design == sheet.design)).best
}

pub fn Shelf.add(edit self, sheet: Issued) {
  // A new sheet goes last, with no best, and one that's there already changes nothing.
  claim if any entry in old @entries { entry.design == sheet.design } {
    @entries == old @entries
  } else {
    @entries == old @entries + [Entry { design: sheet.design, best: none }]
  }

  if @entries.any(entry => entry.design == sheet.design) { return }
  @entries.push(Entry { design: sheet.design })
}

pub fn Shelf.remove(edit self, sheet: Issued) {
  // It goes with its best. All the others stay, in their order and with theirs.
  claim @entries == (old @entries).filter(entry => entry.design != sheet.design)

  @entries.retain(entry => entry.design != sheet.design)
}

pub fn Shelf.note_result(edit self, sheet: Issued, sluices: Int) {
  // No sheet changes, and no best but this one's, which is the lower of the two.
  claim @entries.size == old @entries.size
  claim every index, before in old @entries {
    best = min(before.best else sluices, sluices)
    @entries[index] == if before.design == sheet.design { Entry { ..before, best } } else { before }
  }

  for edit entry in @entries {
    if entry.design == sheet.design { entry.best = min(entry.best else sluices, sluices) }
  }
}
