// What the browser remembers between visits.
import json { Json }
import storage
import ./rules/sheets { Sheet, sheets }
import ./rules/voyage { Voyage }

// Sheets are known by their titles, so that they can be reordered.
data Records {
  last_sheet: Text = "",
  fewest_sluices: Map<Text, Int> = Map(),
  is_in_office: Bool = false,
}

Records is Json

live saved = storage.slot("records", Records {})

pub fn last_sheet_index() -> Size {
  title = @saved.value.last_sheet
  sheets.find_where(sheet => sheet.title == title) else 0
}

pub fn note_visit(sheet: Sheet) {
  @saved.change(it => {
    it.last_sheet = sheet.title
    it.is_in_office = false
  })
}

pub fn was_in_office() -> Bool { @saved.value.is_in_office }
pub fn note_office_visit() { @saved.change(it => it.is_in_office = true) }

// This is none until the sheet has been finished.
pub fn best_for(sheet: Sheet) -> Int? { @saved.value.fewest_sluices.get(sheet.title) }

pub fn note_delivery(sheet: Sheet, finish: Voyage) {
  // No approval or best includes any of the engineer's sluices.
  proved require finish.engineer_sluices == 0 and not finish.was_demonstrated

  @saved.change(it => {
    edit best = it.fewest_sluices.get_or_insert(sheet.title, finish.sluices)
    best = min(best, finish.sluices)
  })
}

pub live approved_count = sheets.count(sheet => best_for(sheet) is not none)
