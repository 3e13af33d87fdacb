import ./height { meter }
import ./method { moves_of }
import ./plan { read_plan }
import ./sheets { sheets }

expect [0, 25, 26, 27, 702].map(index => revision_letter(index)) == ["A", "Z", "AA", "AB", "AAA"]

test "one undo takes back a whole fall, and the wreck stays on record" {
  start = read_plan("1..\n#..\n#..\n#..\n#..\n##_")
  var logbook = Logbook(start)
  for move in [Move.sail(:right), :sink, :sink, :sink] { expect logbook.make(move) }
  logbook.undo()
  expect logbook.voyage == start and not logbook.can_undo()
  expect logbook.revisions
    == [Revision { ship: 0, from: 5 * meter, site: Spot { column: 1, height: meter } }]
  expect logbook.revisions[0].drop() == 4 * meter
}

test "a finished sheet can be undone, position by position, to its start" {
  sheet = sheets[each(0..sheets.size)]
  var logbook = Logbook(read_plan(sheet.plan)), positions = List<Voyage>()
  for move in moves_of(sheet) {
    if move != :sink { positions.push(logbook.voyage) }
    expect logbook.make(move)
  }

  expect not logbook.make(:sail(:left))
  for position in reverse positions {
    logbook.undo()
    expect logbook.voyage == position
  }

  expect not logbook.can_undo()
}

test "thousands of moves and a restart can all be undone" {
  var logbook = Logbook(read_plan("1.._"))
  for turn in 0..3001 {
    expect logbook.make(:sail(if turn % 2 == 0 { :right } else { :left }))
  }

  logbook.restart()
  expect logbook.voyage.ship().first == 0

  var steps = 0
  while logbook.can_undo() {
    logbook.undo()
    steps += 1
  }

  expect steps == 3002
}
