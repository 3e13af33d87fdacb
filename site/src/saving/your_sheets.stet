// How a player's own sheets are kept in the browser.
//
// A browser has no lock on its storage, so tabs that each saved the whole list could lose each
// other's sheets. Each sheet has two keys of its own instead, where DESIGN is its design as JSON.
//
//     shelf/rank/DESIGN  Lists the sheet. The number under it gives the order.
//     shelf/best/DESIGN  Its best, once it has one.
import json
import storage
import ../rules/issued { Design, Issued }
import ../rules/shelf { Entry, Shelf }
import ./old_list
import ./places
import ./saves

const shelf_prefix = "shelf/"
const rank_prefix = "{shelf_prefix}rank/"

live other_tabs = storage.watch(shelf_prefix, on.outside_change: refresh())

// What's saved, with the bests. A design here may fail its check.
var shelf = gather(old_list.shelf, saves.all(shelf_prefix))

// A new best leaves this as it was, so it doesn't have every sheet checked again.
live designs = @shelf.entries.map(entry => entry.design)

// The sheets that pass their check, in order. The rest of the page sees only these.
pub live all = @designs.filter_map(design => Issued.from(design))

pub fn best_for(sheet: Issued) -> Int? { @shelf.best_for(sheet) }

pub fn add(sheet: Issued) {
  // Whatever other tabs are saving, this can't touch their sheets.
  claim before Storage.set(_, key, _) {
    key == rank_key(sheet.design) or key == best_key(sheet.design)
  }

  prepare_change()
  if @shelf.has(sheet.design) { return }
  @shelf.add(sheet)

  // A tab that finished this sheet just as it was being removed may have left a best behind.
  saves.remove(best_key(sheet.design))
  saves.set(rank_key(sheet.design), "{next_rank(saves.all(shelf_prefix))}")
}

// Its best and its place go with it.
pub fn remove(sheet: Issued) {
  places.forget(:issued(sheet))
  prepare_change()
  @shelf.remove(sheet)
  old_list.remove(sheet)
  saves.remove(rank_key(sheet.design))
  saves.remove(best_key(sheet.design))
}

pub fn note_result(sheet: Issued, sluices: Int) {
  // So a result can't list a sheet that another tab is removing.
  claim before Storage.set(_, key, _) { key == best_key(sheet.design) }

  prepare_change()
  @shelf.note_result(sheet, sluices)
  if @shelf.best_for(sheet) is some(best) { saves.set(best_key(sheet.design), "{best}") }
}

// A change starts from what's saved now, and makes up for any earlier one that was refused.
fn prepare_change() {
  refresh()
  saves.retry(shelf_prefix)
}

// This isn't part of `prepare_change`, so that `add` and `note_result` write only their own keys.
task retry_old_list {
  restart on @shelf

  old_list.retry_removals()
}

pub fn refresh() { @shelf = gather(old_list.shelf, saves.all(shelf_prefix)) }

// The old list's sheets come first, and then those that have a rank. `saved` has the text under
// each key.
fn gather(from_old_list: Shelf, saved: Map<Text, Text>) -> Shelf {
  var entries = from_old_list.entries
  for (_, key) in ranks(saved).sorted() {
    design = json.try_decode<Design>(key[rank_prefix.size..]) else continue
    if key == rank_key(design) and not from_old_list.has(design) { entries.push(Entry { design }) }
  }

  for edit entry in entries {
    entry.best = saved.get(best_key(entry.design))?.to_int() else continue
  }

  Shelf(entries)
}

// Sheets that are added together may get the same rank, and then their keys put them in order.
fn next_rank(saved: Map<Text, Text>) -> Int { (ranks(saved).max()?.0 else 0) + 1 }

fn ranks(saved: Map<Text, Text>) -> List<(Int, Text)> {
  var found = List<(Int, Text)>()
  for key, text in saved {
    if key.starts_with(rank_prefix) { found.push((text.to_int() else continue, key)) }
  }

  found
}

fn rank_key(design: Design) -> Text { "{rank_prefix}{json.encode(design)}" }
fn best_key(design: Design) -> Text { "{shelf_prefix}best/{json.encode(design)}" }

pub proof fn no_two_sheets_share_a_key(one: Design, other: Design) {
  claim rank_key(one) != best_key(other)
  claim if rank_key(one) == rank_key(other) or best_key(one) == best_key(other) {
    // No two designs are written alike, since each reads back as itself.
    json.try_decode<Design>(json.encode(one)) == one and one == other
  }
}
