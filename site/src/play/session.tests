import ../rules/body { ship_at }
import ../rules/height { meter }
import ../rules/plan { read_plan }
import ../rules/sheets { sheets }

pub fn run(edit session: Session, seconds: F64) {
  for _ in 0..(seconds * 100.0).round().to_int_clamped() { session.advance(0.01) }
}

pub fn tap(edit session: Session, heading: Heading) {
  session.sail(heading)
  session.release(heading)
}

test "a short press sails one length, and a long one sails on to the wall" {
  var session = Session(read_plan("1.....#_"))
  session.sail(:right)
  run(edit session, 0.2)
  session.release(:right)
  run(edit session, 1.0)
  expect session.voyage().ship() == ship_at(1, 0)

  session.sail(:right)
  run(edit session, 2.0)
  expect session.voyage().ship() == ship_at(5, 0) and not session.is_busy()
}

test "quick taps all count, but not past a fall" {
  var session = Session(read_plan("1.......\n###...._"))
  for _ in 0..6 { tap(edit session, :right) }
  run(edit session, 3.0)
  expect session.voyage().ship() == ship_at(3, 0)
}

test "a key that's held for one ship doesn't sail the next" {
  var session = Session(read_plan("2.1...._"))
  session.sail(:right)
  session.take_helm(1)
  run(edit session, 1.0)
  expect session.voyage().bodies == [ship_at(3, 0), ship_at(0, 0)]
}

test "undo in the middle of a move takes it back, and cancels what was waiting" {
  start = read_plan("1......_")
  var session = Session(start)
  tap(edit session, :right)
  session.sail(:right)
  run(edit session, 0.1)
  session.undo()
  run(edit session, 1.0)
  expect session.voyage() == start and session.places() == start.bodies.map(place_of)
}

// The ship has just left a ledge at 12 m, and there's a basin at 2 m.
fn over_the_edge() -> Session {
  var session = Session(read_plan(sheets[6].plan))
  for _ in 0..3 { tap(edit session, :right) }
  run(edit session, 0.5)
  session
}

test "a held fall stays put, goes down a meter at a time, and ends when it's let go" {
  var session = over_the_edge()
  for expected in [11, 10] {
    session.hold_fall()
    run(edit session, 5.0)
    expect session.voyage().ship().height == expected * meter and not session.is_busy()
  }

  tap(edit session, :left)
  run(edit session, 6.0)
  expect session.voyage().footing == :wrecked(12 * meter)
}

test "undoing a sluice in midair holds the fall" {
  var session = over_the_edge()
  session.open_sluice()
  run(edit session, 3.0)
  expect session.voyage().ship().height == 13 * meter / 2
  session.undo()
  run(edit session, 5.0)
  expect session.voyage().ship().height == 11 * meter and session.is_fall_held
}

test "a double press opens one sluice" {
  var session = Session(read_plan(sheets[1].plan))
  if each(false, true) { tap(edit session, :right) }
  session.open_sluice()
  session.open_sluice()
  run(edit session, 5.0)
  expect session.voyage().sluices == 1
}

type Input = press(Heading) | lift(Heading) | aim(Turn) | helm(u8) | sluice | hold | undo | restart

fn give(edit session: Session, input: Input) {
  match input {
    :press(heading) => session.sail(heading)
    :lift(heading) => session.release(heading)
    :aim(turn) => session.aim(turn)
    :helm(ship) => session.take_helm(ship % 5)
    :sluice => session.open_sluice()
    :hold => session.hold_fall()
    :undo => session.undo()
    :restart => session.restart()
  }
}

test "whatever came before, a sluice ends at the level that was on show" (
  sheet: u8,
  inputs: List<(Input, u8)>,
) {
  var session = Session(read_plan(sheets[Int(sheet) % sheets.size].plan))
  for (input, pause) in inputs {
    give(edit session, input)
    for _ in 0..pause % 6 { session.advance(0.15) }
  }

  // A sluice that's already waiting was promised by an earlier line.
  if session.waiting.any(move => move is :open_sluice(_)) { return }
  :meeting(level, _) = session.voyage().offer(session.partner() else return) else return
  session.open_sluice()
  for _ in 0..50 {
    if session.is_gliding() { expect session.voyage().ship().height == level }
    session.advance(0.2)
  }
}

test "a convoy that has arrived spreads out along the quay" {
  var session = Session(read_plan("21__"))
  tap(edit session, :right)
  session.take_helm(1)
  session.sail(:right)
  run(edit session, 3.0)
  expect session.places().map(place => place.x) == [336.0, 264.0] and not session.is_busy()
}
