// Where the player last was, and their bests. The twelve's bests are saved here, and those of the
// player's own sheets are passed on to your_sheets.stet.
import json { Json }
import storage
import ../rules/sheet { Sheet, standard_sheets }
import ../rules/twelve { the_twelve }
import ../rules/voyage { Voyage }
import ./your_sheets

// The twelve are known by their titles, so that they can be reordered.
data Records {
  last_sheet: Text = "",
  fewest_sluices: Map<Text, Int> = Map(),
  is_in_office: Bool = false,

  // The JSON of the design on the board, if it's one of the player's own.
  last_issued: Text = "",
}

Records is Json

live saved = storage.slot("records", Records {})

pub fn last_sheet() -> Sheet {
  for sheet in your_sheets.all {
    if json.encode(sheet.design) == @saved.value.last_issued { return :issued(sheet) }
  }

  last_standard_sheet()
}

pub fn last_standard_sheet() -> Sheet {
  title = @saved.value.last_sheet
  :standard(the_twelve.find_where(sheet => sheet.title == title) else 0)
}

pub fn note_visit(sheet: Sheet) {
  // A reload ends a trial, and leads back to the office.
  if sheet is :trial(_, _) { return }
  @saved.change(it => {
    if sheet is :standard(_) { it.last_sheet = sheet.title() }
    it.last_issued = if sheet is :issued(own) { json.encode(own.design) } else { "" }
    it.is_in_office = false
  })
}

pub fn was_in_office() -> Bool { @saved.value.is_in_office }
pub fn note_office_visit() { @saved.change(it => it.is_in_office = true) }

// This is none until the sheet has been finished.
pub fn best_for(sheet: Sheet) -> Int? {
  match sheet {
    :standard(_) => @saved.value.fewest_sluices.get(sheet.title())
    :issued(own) => your_sheets.best_for(own)
    :trial(_, _) => none
  }
}

pub fn note_delivery(sheet: Sheet, finish: Voyage) {
  // No approval or best includes any of the engineer's sluices.
  proved require finish.engineer_sluices == 0 and not finish.was_demonstrated

  match sheet {
    :standard(_) => @saved.change(it => {
      edit best = it.fewest_sluices.get_or_insert(sheet.title(), finish.sluices)
      best = min(best, finish.sluices)
    })
    :issued(own) => your_sheets.note_result(own, finish.sluices)
    :trial(_, _) => {}
  }
}

pub live approved_count = standard_sheets.count(sheet => best_for(sheet) is not none)
