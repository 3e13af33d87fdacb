// Keeps the list of a player's own sheets in the browser, under the keys that rules/shelf.stet
// gives.
import storage
import ./rules/issued { Issued }
import ./rules/shelf { Shelf, best_key, gather, next_rank, rank_key, read_shelf, shelf_prefix }
import ./saves

// The list that earlier versions saved. Sheets are only ever taken off it.
live earlier = storage.slot("shelf", Shelf(), from_text: read_shelf, on.outside_change: refresh())
live other_tabs = storage.watch(shelf_prefix, on.outside_change: refresh())

pub var shelf = gather(@earlier.value, saves.all(shelf_prefix))

fn refresh() { @shelf = gather(@earlier.value, saves.all(shelf_prefix)) }

// A change starts from what's saved now, and makes up for any earlier one that was refused.
fn prepare() {
  refresh()
  saves.retry(shelf_prefix)
}

task retry_removals {
  restart on @shelf

  if @earlier.has_failed {
    @earlier.change(_ => {})
  }
}

pub fn add(sheet: Issued) {
  // Whatever other tabs are saving, this can't touch their sheets.
  claim before Storage.set(_, key, _) {
    key == rank_key(sheet.design) or key == best_key(sheet.design)
  }

  prepare()
  if @shelf.has(sheet.design) { return }
  @shelf.add(sheet)

  // A tab that finished this sheet just as it was being removed may have left a best behind.
  saves.remove(best_key(sheet.design))
  saves.set(rank_key(sheet.design), "{next_rank(saves.all(shelf_prefix))}")
}

pub fn remove(sheet: Issued) {
  prepare()
  @shelf.remove(sheet)
  if @earlier.value.has(sheet.design) { @earlier.change(it => it.remove(sheet)) }
  saves.remove(rank_key(sheet.design))
  saves.remove(best_key(sheet.design))
}

pub fn note_result(sheet: Issued, sluices: Int) {
  // So a result can't list a sheet that another tab is removing.
  claim before Storage.set(_, key, _) { key == best_key(sheet.design) }

  prepare()
  @shelf.note_result(sheet, sluices)
  if @shelf.best_for(sheet) is some(best) { saves.set(best_key(sheet.design), "{best}") }
}
