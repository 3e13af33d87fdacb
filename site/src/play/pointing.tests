import ../rules/plan { read_plan }
import ./session { run, tap }

// On the paper, the middle of column 2 is at 264, and the ground is at 662.
test "either of two ships that share a place can be clicked" {
  var session = Session(read_plan("3.21._"))
  tap(edit session, :left)
  run(edit session, 1.0)
  session.take_helm(2)
  expect handle_at(session, Point { x: 264.0 + 17.0, y: 652.0 }) == :hull(0)
  expect handle_at(session, Point { x: 264.0 - 17.0, y: 652.0 }) == :hull(1)
}

test "a ship that's beside a basin's valve wheel can be clicked" {
  var session = Session(read_plan(".1A.\n....\n....\n2.._"))
  tap(edit session, :right)
  run(edit session, 1.0)
  session.take_helm(1)
  expect handle_at(session, Point { x: 264.0, y: 554.0 - 22.0 }) == :sluice(2)
  expect handle_at(session, Point { x: 264.0, y: 554.0 - 8.0 }) == :hull(0)
}
