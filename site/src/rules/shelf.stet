// A player's own sheets and their bests, in the order that they were added.
import ./issued { Design, Issued }

pub data Entry { design: Design, best: Int? = none }

pub type Shelf { pub readonly entries: List<Entry> }

pub fn Shelf.new(take entries: List<Entry>) -> Shelf { Shelf { entries } }

pub fn Shelf.has(self, design: Design) -> Bool { @entries.any(entry => entry.design == design) }

pub fn Shelf.best_for(self, sheet: Issued) -> Int? {
  (try @entries.first_where(entry => entry.design == sheet.design)).best
}

pub fn Shelf.add(edit self, sheet: Issued) {
  // A new sheet goes last, with no best, and one that's there already changes nothing.
  claim if any entry in old @entries { entry.design == sheet.design } {
    @entries == old @entries
  } else {
    @entries == old @entries + [Entry { design: sheet.design, best: none }]
  }

  if @has(sheet.design) { return }
  @entries.push(Entry { design: sheet.design })
}

pub fn Shelf.remove(edit self, sheet: Issued) {
  // It goes with its best. All the others stay, in their order and with theirs.
  claim @entries == (old @entries).filter(entry => entry.design != sheet.design)

  @entries.retain(entry => entry.design != sheet.design)
}

pub fn Shelf.note_result(edit self, sheet: Issued, sluices: Int) {
  // No sheet changes, and no best but this one's, which is the lower of the two.
  claim @entries.size == old @entries.size
  claim every index, before in old @entries {
    best = min(before.best else sluices, sluices)
    @entries[index] == if before.design == sheet.design { Entry { ..before, best } } else { before }
  }

  for edit entry in @entries {
    if entry.design == sheet.design { entry.best = min(entry.best else sluices, sluices) }
  }
}
