import ./issued { first_design, issue }
import ./stroke { stroke }

// Each differs from the first in just one of the four ways.
pub fn near_twins() -> List<Issued> {
  first = first_design()
  [
    first,
    Design { ..first, title: "general arrangement" },
    Design { ..first, notes: ["Mind the step."] },
    Design { ..first, layout: stroke(:bridge, (16, 0), (16, 0)).drawn_on(first.layout) },
    Design { ..first, method: ">@A>>>>>>>>" },
  ].map(issue)
}

test "sheets that differ at all are kept apart, each with its own best" {
  sheets = near_twins()
  var shelf = Shelf([])
  for index, sheet in sheets + sheets {
    shelf.add(sheet)
    shelf.note_result(sheet, index + 1)
  }

  shelf.note_result(sheets[4], 0)
  shelf.remove(sheets[1])
  shelf.add(sheets[1])
  expect shelf.entries.map(entry => entry.design) == [0, 2, 3, 4, 1].map(at => sheets[at].design)
  expect sheets.map(sheet => shelf.best_for(sheet) else -1) == [1, -1, 3, 4, 0]
}
