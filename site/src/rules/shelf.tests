import ./issued { first_design, issue }
import ./stroke { stroke }

// Each differs from the first in just one of the four ways.
fn near_twins() -> List<Issued> {
  first = first_design()
  [
    first,
    Design { ..first, title: "general arrangement" },
    Design { ..first, notes: ["Mind the step."] },
    Design { ..first, layout: stroke(:bridge, (16, 0), (16, 0)).drawn_on(first.layout) },
    Design { ..first, method: ">@A>>>>>>>>" },
  ].map(issue)
}

test "sheets that differ at all are kept apart, each with its own best" {
  sheets = near_twins()
  var shelf = Shelf()
  for index, sheet in sheets + sheets {
    shelf.add(sheet)
    shelf.note_result(sheet, index + 1)
  }

  shelf.note_result(sheets[4], 0)
  shelf.remove(sheets[1])
  shelf.add(sheets[1])
  expect shelf.entries.map(entry => entry.design) == [0, 2, 3, 4, 1].map(at => sheets[at].design)
  expect sheets.map(sheet => shelf.best_for(sheet) else -1) == [1, -1, 3, 4, 0]
  expect read_shelf(json.encode(shelf)) == shelf
}

test "an entry that can't be read is left out, and the others stay" {
  entry = Entry { design: first_design(), best: 2 }
  damaged =
    each("7", "null", `{"design": []}`, json.encode(entry).replace(`"column":4`, `"column":0`))
  expect read_shelf("\{\"entries\": [{damaged}, {json.encode(entry)}]}")?.entries == [entry]
}

// In this model the list is a plain shelf. The tab that's tested has only what's saved.
test "what's saved under the sheets' keys reads back as the list" (steps: List<(u8, u8)>) {
  sheets = near_twins()
  var earlier = Shelf(), saved = Map<Text, Text>()
  for sheet in sheets[..2] { earlier.add(sheet) }
  earlier.note_result(sheets[0], 30)
  var model = copy earlier
  for (choice, sluices) in steps {
    sheet = sheets[choice % 5]
    if not model.has(sheet.design) {
      model.add(sheet)
      saved[rank_key(sheet.design)] = "{next_rank(saved)}"
    } else if sluices % 2 == 0 {
      model.note_result(sheet, sluices)
      saved[best_key(sheet.design)] = "{model.best_for(sheet) else panic("it has no best")}"
    } else {
      model.remove(sheet)
      earlier.remove(sheet)
      for key in [rank_key(sheet.design), best_key(sheet.design)] { saved.swap_remove(key) }
    }

    expect gather(earlier, saved) == model
  }
}

test "sheets go by rank, then by key, and a damaged or repeated one is left out" {
  designs = ["A", "B", "C", "D", "E"].map(title => Design { ..first_design(), title })
  var saved = Map<Text, Text>()
  for (at, rank) in [(0, "10"), (2, "9"), (1, "9"), (3, "?"), (4, "1")] {
    saved[rank_key(designs[at])] = rank
  }

  for key in ["shelf/rank/\{?", rank_key(designs[0]) + " ", best_key(designs[3])] {
    saved[key] = "2"
  }

  saved[best_key(designs[1])] = "?"
  earlier = Shelf { entries: [Entry { design: designs[4] }] }
  expect gather(earlier, saved).entries == [4, 1, 2, 0].map(at => Entry { design: designs[at] })
}
