import ../rules/body { ship_at }
import ../rules/plan { read_plan }

pub fn run(edit session: Session, seconds: F64) {
  for _ in 0..(seconds * 100.0).round().to_int_clamped() { session.advance(0.01) }
}

pub fn tap(edit session: Session, heading: Heading) {
  session.sail(heading)
  session.release(heading)
}

test "a short press sails one length, and a long one sails on to the wall" {
  var session = Session(read_plan("1.....#_"))
  session.sail(:right)
  run(edit session, 0.2)
  session.release(:right)
  run(edit session, 1.0)
  expect session.voyage().ship() == ship_at(1, 0)

  session.sail(:right)
  run(edit session, 2.0)
  expect session.voyage().ship() == ship_at(5, 0) and not session.is_busy()
}

test "quick taps all count, but not past a fall" {
  var session = Session(read_plan("1.......\n###...._"))
  for _ in 0..6 { tap(edit session, :right) }
  run(edit session, 3.0)
  expect session.voyage().ship() == ship_at(3, 0)
}

test "a key that's held for one ship doesn't sail the next" {
  var session = Session(read_plan("2.1...._"))
  session.sail(:right)
  session.take_helm(1)
  run(edit session, 1.0)
  expect session.voyage().bodies == [ship_at(3, 0), ship_at(0, 0)]
}

test "undo in the middle of a move takes it back, and cancels what was waiting" {
  start = read_plan("1......_")
  var session = Session(start)
  tap(edit session, :right)
  session.sail(:right)
  run(edit session, 0.1)
  session.undo()
  run(edit session, 1.0)
  expect session.voyage() == start and session.places() == start.bodies.map(place_of)
}
