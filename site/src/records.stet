// What the browser remembers between visits.
import json { Json }
import storage
import ./rules/print { Print }
import ./rules/sheets { sheets }
import ./rules/voyage { Voyage }

// Sheets are known by their titles, so that they can be reordered.
data Records {
  last_sheet: Text = "",
  fewest_sluices: Map<Text, Int> = Map(),
  is_in_office: Bool = false,
}

Records is Json

live saved = storage.slot("records", Records {})

pub fn last_sheet() -> Print {
  title = @saved.value.last_sheet
  :standard(sheets.find_where(sheet => sheet.title == title) else 0)
}

pub fn note_visit(sheet: Print) {
  // A reload ends a trial, and leads back to the office.
  if sheet is :trial(_, _) { return }
  @saved.change(it => {
    it.last_sheet = sheet.title()
    it.is_in_office = false
  })
}

pub fn was_in_office() -> Bool { @saved.value.is_in_office }
pub fn note_office_visit() { @saved.change(it => it.is_in_office = true) }

// This is none until the sheet has been finished.
pub fn best_for(sheet: Print) -> Int? {
  match sheet {
    :standard(_) => @saved.value.fewest_sluices.get(sheet.title())
    :trial(_, _) => none
  }
}

pub fn note_delivery(sheet: Print, finish: Voyage) {
  // No approval or best includes any of the engineer's sluices.
  proved require finish.engineer_sluices == 0 and not finish.was_demonstrated

  match sheet {
    :standard(_) => @saved.change(it => {
      edit best = it.fewest_sluices.get_or_insert(sheet.title(), finish.sluices)
      best = min(best, finish.sluices)
    })
    :trial(_, _) => {}
  }
}

pub const standard_sheets = List.filled_by(sheets.size, index => Print.standard(index))

pub live approved_count = standard_sheets.count(sheet => best_for(sheet) is not none)

// The sheets that Previous sheet, Next sheet and Proceed stay within.
pub fn series_of(sheet: Print) -> List<Print> {
  match sheet {
    :standard(_) => standard_sheets
    :trial(_, _) => []
  }
}
