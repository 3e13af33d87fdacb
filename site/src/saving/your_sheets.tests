import test_tabs
import ../helpers/drafting { enter_office, open_draft }
import ../helpers/keyboard { play }
import ../helpers/listing { SavedForm, address_of, listed, save_sheets }
import ../helpers/opening { open_sheet }
import ../helpers/reading { header }
import ../rules/issued { first_design, short_design }
import ../rules/layout { Layout, blank, cell, span }
import ../rules/shelf { near_twins }

// In this model the list is a plain shelf. The tab that's tested has only what's saved.
test "what's saved under the sheets' keys reads back as the list" (steps: List<(u8, u8)>) {
  sheets = near_twins()
  var old_shelf = Shelf([]), saved = Map<Text, Text>()
  for sheet in sheets[..2] { old_shelf.add(sheet) }
  old_shelf.note_result(sheets[0], 30)
  var model = copy old_shelf
  for (choice, sluices) in steps {
    sheet = sheets[choice % 5]
    if not model.has(sheet.design) {
      model.add(sheet)
      saved[rank_key(sheet.design)] = "{next_rank(saved)}"
    } else if sluices % 2 == 0 {
      model.note_result(sheet, sluices)
      saved[best_key(sheet.design)] = "{model.best_for(sheet) else panic("it has no best")}"
    } else {
      model.remove(sheet)
      old_shelf.remove(sheet)
      for key in [rank_key(sheet.design), best_key(sheet.design)] { saved.swap_remove(key) }
    }

    expect gather(old_shelf, saved) == model
  }
}

test "sheets go by rank, then by key, and a damaged or repeated one is left out" {
  titled = ["A", "B", "C", "D", "E"].map(title => Design { ..first_design(), title })
  var saved = Map<Text, Text>()
  for (at, rank) in [(0, "10"), (2, "9"), (1, "9"), (3, "?"), (4, "1")] {
    saved[rank_key(titled[at])] = rank
  }

  for key in ["shelf/rank/\{?", rank_key(titled[0]) + " ", best_key(titled[3])] { saved[key] = "2" }

  saved[best_key(titled[1])] = "?"
  old_shelf = Shelf([Entry { design: titled[4] }])
  expect gather(old_shelf, saved).entries == [4, 1, 2, 0].map(at => Entry { design: titled[at] })
}

test "a saved sheet that fails its check is left out, and the others stay" with test_tabs {
  tab = open_sheet(1)
  var three = ["One", "Two", "Three"].map(title => short_design(title))
  three[1].method = "<"
  save_sheets(tab, three, each(SavedForm.all))
  tab.reload()
  expect listed(tab) == ["1. One", "Estimate: 0 sluices", "2. Three", "Estimate: 0 sluices"]
}

test "a linked sheet whose saved method is spoiled is left out, and the others close up"
    with test_tabs {
  layout = Layout { ..blank, ships: [cell(1, 0)], harbor: span(3, 3, 0) }
  three = ["One", "Two", "Three"].map(title => Design { title, notes: [], layout, method: ">>" })
  tab = open_sheet(1)
  for design in three { tab.visit(address_of(design)) }
  key = "shelf/rank/{json.encode(three[1])}"
  expect tab.stored(:local, key) == "2"
  tab.store(:local, key, none, is_heard: false)
  tab.store(:local, key.replace(`">>"`, `"<"`), "2", is_heard: false)
  tab.reload()
  expect listed(tab) == ["1. One", "Estimate: 0 sluices", "2. Three", "Estimate: 0 sluices"]
  expect header(tab) == ["Your sheet 2 of 2", "Three"]
}

test "if nothing can be saved the page says so, and sheets last for the visit" with test_tabs {
  tab = open_draft(short_design("").layout)
  tab.set_storage_full(true)
  for title in ["One", "Two"] {
    tab.type("Title", title)
    expect tab.screen().contains("be saved")
    tab.click("Trial")
    play(tab, "right")
    tab.click("Issue")
    play(tab, "right")
    enter_office(tab)
  }

  expect listed(tab) == ["1. One", "✓ Best 0, estimate 0", "2. Two", "✓ Best 0, estimate 0"]
}

test "sheets that couldn't be saved are saved with the next one, once there's room" with test_tabs {
  set_time_limit(120s)
  tab = open_draft(short_design("").layout)
  tab.click("Trial")
  play(tab, "right enter")
  for (title, is_full) in [("Z", true), ("Y", true), ("X", false)] {
    tab.set_storage_full(is_full)
    tab.type("Title", title)
    tab.click("Issue")
    if title == "Z" { play(tab, "right") }
    enter_office(tab)
  }

  tab.reload()
  expect listed(tab).filter(it => not it.starts_with("Estimate"))
    == ["1. Z", "✓ Best 0, estimate 0", "2. Y", "3. X"]
}
