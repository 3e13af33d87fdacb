import ./height { meter }
import ./plan { read_plan }
import ./twelve { the_twelve }

fn on_first_sheet(journal: Str) -> Logbook? {
  replay(read_plan(the_twelve[0].plan), json.decode<List<Step>>(journal))
}

test "a journal gives back a wreck that was undone, and the way back past a restart" {
  journal = `[{"sluice":1},{"credit":1},"<","v","v","v","v","z",">","r"]`
  var logbook = on_first_sheet(journal) else panic("it was refused")
  expect logbook.voyage == logbook.start and logbook.revisions.map(it => it.drop()) == [5 * meter]
  logbook.undo()
  expect logbook.moves() == [Move.open_sluice(1), :sail(:right)]
  expect logbook.voyage.engineer_sluices == 1
}

test "a journal is refused if any of its steps can't be taken" {
  journal = each(
    `["v"]`,
    `["z"]`,
    `["r"]`,
    `["<","<","<","<",">"]`,
    `[{"helm":1}]`,
    `[{"sluice":99}]`,
    `[{"credit":0}]`,
    `[{"sluice":1},{"credit":-1}]`,
    `[{"sluice":1},{"credit":1},{"credit":1}]`,
    `[{"sluice":1},">",">",">",">",">",">",">",">",">"]`,
  )
  expect on_first_sheet(journal) is none
}
