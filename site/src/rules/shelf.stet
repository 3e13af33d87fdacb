// A player's own sheets and their bests, in the order that they were added.
//
// A browser has no lock on its storage, so tabs that each saved the whole list could lose each
// other's sheets. Each sheet has two keys of its own instead: its rank, which lists it, and its
// best. Earlier versions did save the whole list, and its sheets come first.
import json { Json }
import ./issued { Design, Issued }

pub data Entry is Json { design: Design, best: Int? = none }

pub type Shelf { pub readonly entries: List<Entry> = [] }
pub Shelf is Json

pub fn Shelf.new() -> Shelf { Shelf {} }

data UnreadShelf is Json { entries: List<json.RawJson> }

// The entries are read one by one, so that a damaged one doesn't take the others with it.
pub fn read_shelf(text: Str) -> Shelf? {
  unread = try json.try_decode<UnreadShelf>(text)
  Shelf { entries: unread.entries.filter_map(entry => json.try_decode<Entry>(entry.text())) }
}

pub const shelf_prefix = "shelf/"
const rank_prefix = "{shelf_prefix}rank/"

pub fn rank_key(design: Design) -> Text { "{rank_prefix}{json.encode(design)}" }
pub fn best_key(design: Design) -> Text { "{shelf_prefix}best/{json.encode(design)}" }

pub proof fn no_two_sheets_share_a_key(one: Design, other: Design) {
  claim rank_key(one) != best_key(other)
  claim if rank_key(one) == rank_key(other) or best_key(one) == best_key(other) {
    // No two designs are written alike, since each reads back as itself.
    json.try_decode<Design>(json.encode(one)) == one and one == other
  }
}

// The whole list, from the one that an earlier version saved and the texts under the sheets' keys.
pub fn gather(earlier: Shelf, saved: Map<Text, Text>) -> Shelf {
  var entries = earlier.entries
  for (_, key) in ranks(saved).sorted() {
    design = json.try_decode<Design>(key[rank_prefix.size..]) else continue
    if key == rank_key(design) and not earlier.has(design) { entries.push(Entry { design }) }
  }

  for edit entry in entries {
    entry.best = saved.get(best_key(entry.design))?.to_int() else continue
  }

  Shelf { entries }
}

// Sheets that are added together may get the same rank, and then their keys put them in order.
pub fn next_rank(saved: Map<Text, Text>) -> Int { (ranks(saved).max()?.0 else 0) + 1 }

fn ranks(saved: Map<Text, Text>) -> List<(Int, Text)> {
  var found = List<(Int, Text)>()
  for key, text in saved {
    if key.starts_with(rank_prefix) { found.push((text.to_int() else continue, key)) }
  }

  found
}

pub fn Shelf.has(self, design: Design) -> Bool { @entries.any(entry => entry.design == design) }

pub fn Shelf.best_for(self, sheet: Issued) -> Int? {
  (try @entries.first_where(entry => entry.design == sheet.design)).best
}

pub fn Shelf.add(edit self, sheet: Issued) {
  // A new sheet goes last, with no best, and one that's there already changes nothing.
  claim if any entry in old @entries { entry.design == sheet.design } {
    @entries == old @entries
  } else {
    @entries == old @entries + [Entry { design: sheet.design, best: none }]
  }

  if @has(sheet.design) { return }
  @entries.push(Entry { design: sheet.design })
}

pub fn Shelf.remove(edit self, sheet: Issued) {
  // It goes with its best. All the others stay, in their order and with theirs.
  claim @entries == (old @entries).filter(entry => entry.design != sheet.design)

  @entries.retain(entry => entry.design != sheet.design)
}

pub fn Shelf.note_result(edit self, sheet: Issued, sluices: Int) {
  // No sheet changes, and no best but this one's, which is the lower of the two.
  claim @entries.size == old @entries.size
  claim every index, before in old @entries {
    best = min(before.best else sluices, sluices)
    @entries[index] == if before.design == sheet.design { Entry { ..before, best } } else { before }
  }

  for edit entry in @entries {
    if entry.design == sheet.design { entry.best = min(entry.best else sluices, sluices) }
  }
}
