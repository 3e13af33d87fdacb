import ../rules/issued { first_design }
import ../rules/shelf { near_twins }

// In this model the list is a plain shelf. The tab that's tested has only what's saved.
test "what's saved under the sheets' keys reads back as the list" (steps: List<(u8, u8)>) {
  sheets = near_twins()
  var old_shelf = Shelf([]), saved = Map<Text, Text>()
  for sheet in sheets[..2] { old_shelf.add(sheet) }
  old_shelf.note_result(sheets[0], 30)
  var model = copy old_shelf
  for (choice, sluices) in steps {
    sheet = sheets[choice % 5]
    if not model.has(sheet.design) {
      model.add(sheet)
      saved[rank_key(sheet.design)] = "{next_rank(saved)}"
    } else if sluices % 2 == 0 {
      model.note_result(sheet, sluices)
      saved[best_key(sheet.design)] = "{model.best_for(sheet) else panic("it has no best")}"
    } else {
      model.remove(sheet)
      old_shelf.remove(sheet)
      for key in [rank_key(sheet.design), best_key(sheet.design)] { saved.swap_remove(key) }
    }

    expect gather(old_shelf, saved) == model
  }
}

test "sheets go by rank, then by key, and a damaged or repeated one is left out" {
  titled = ["A", "B", "C", "D", "E"].map(title => Design { ..first_design(), title })
  var saved = Map<Text, Text>()
  for (at, rank) in [(0, "10"), (2, "9"), (1, "9"), (3, "?"), (4, "1")] {
    saved[rank_key(titled[at])] = rank
  }

  for key in ["shelf/rank/\{?", rank_key(titled[0]) + " ", best_key(titled[3])] { saved[key] = "2" }

  saved[best_key(titled[1])] = "?"
  old_shelf = Shelf([Entry { design: titled[4] }])
  expect gather(old_shelf, saved).entries == [4, 1, 2, 0].map(at => Entry { design: titled[at] })
}
