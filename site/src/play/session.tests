import random
import ../rules/body { ship_at }
import ../rules/height { meter }
import ../rules/method { moves_of }
import ../rules/plan { read_plan }
import ../rules/twelve { Standard, the_twelve }
import ./driving { at_rest, drawn_input, give, run, tap, tells_of_lapse }

test "a short press sails one length, and a long one sails on to the wall" {
  var session = Session(read_plan("1.....#_"))
  session.sail(:right)
  run(edit session, 0.2)
  session.release(:right)
  run(edit session, 1.0)
  expect session.voyage().ship() == ship_at(1, 0)

  session.sail(:right)
  run(edit session, 2.0)
  expect session.voyage().ship() == ship_at(5, 0) and not session.is_busy()
}

test "quick taps all count, but not past a fall" {
  var session = Session(read_plan("1.......\n###...._"))
  for _ in 0..6 { tap(edit session, :right) }
  run(edit session, 3.0)
  expect session.voyage().ship() == ship_at(3, 0)
}

test "a key that's held for one ship doesn't sail the next" {
  var session = Session(read_plan("2.1...._"))
  session.sail(:right)
  session.take_helm(1)
  run(edit session, 1.0)
  expect session.voyage().bodies == [ship_at(3, 0), ship_at(0, 0)]
}

test "undo in the middle of a move takes it back, and cancels what was waiting" {
  start = read_plan("1......_")
  var session = Session(start)
  tap(edit session, :right)
  session.sail(:right)
  run(edit session, 0.1)
  session.undo()
  run(edit session, 1.0)
  expect session.voyage() == start and session.places() == start.bodies.map(place_of)
}

// The ship has just left a ledge at 12 m, and there's a basin at 2 m.
fn over_the_edge() -> Session {
  var session = Session(read_plan(the_twelve[6].plan))
  for _ in 0..3 { tap(edit session, :right) }
  run(edit session, 0.5)
  session
}

test "a held fall stays put, goes down a meter at a time, and ends when it's let go" {
  var session = over_the_edge()
  for expected in [11, 10] {
    session.hold_fall()
    run(edit session, 5.0)
    expect session.voyage().ship().height == expected * meter and not session.is_busy()
  }

  tap(edit session, :left)
  run(edit session, 6.0)
  expect session.voyage().footing == :wrecked(12 * meter)
}

test "presses of F that are left over at a landing don't hold the next fall" {
  var session = Session(read_plan("1..\n#..\n#..\n#..\n##.\n##_"))
  tap(edit session, :right)
  for _ in 0..6 { session.hold_fall() }
  while session.is_falling() { run(edit session, 0.01) }
  tap(edit session, :right)
  expect at_rest(session).voyage().is_finished()
}

test "undoing a sluice in midair holds the fall" {
  var session = over_the_edge()
  session.open_sluice()
  run(edit session, 3.0)
  expect session.voyage().ship().height == 13 * meter / 2
  session.undo()
  run(edit session, 5.0)
  expect session.voyage().ship().height == 11 * meter and session.is_fall_held
}

test "a double press opens one sluice, and is no lapse" {
  var session = Session(read_plan(the_twelve[1].plan))
  if each(false, true) { tap(edit session, :right) }
  session.open_sluice()
  session.open_sluice()
  run(edit session, 5.0)
  expect session.voyage().sluices == 1 and not tells_of_lapse(session)
}

test "a change of ship cancels the orders that were waiting" {
  var session = Session(read_plan(the_twelve[2].plan))
  for _ in 0..2 { tap(edit session, :right) }
  session.open_sluice()
  session.take_helm(1)
  run(edit session, 3.0)
  expect session.voyage().bodies[..2] == [ship_at(5, 0), ship_at(1, 0)]
}

test "nothing is said of a sluice that the player cancels" {
  var session = Session(read_plan(the_twelve[2].plan))
  tap(edit session, :right)
  session.open_sluice()
  match each(some(Order.next_ship), some(Order.undo), some(Order.restart), none) {
    some(order) => session.give(order)
    none => session.drop_all_but_position()
  }

  run(edit session, 3.0)
  expect session.voyage().sluices == 0 and not tells_of_lapse(session)
}

test "a convoy that has arrived spreads out along the quay" {
  var session = Session(read_plan("21__"))
  tap(edit session, :right)
  session.take_helm(1)
  session.sail(:right)
  run(edit session, 3.0)
  expect session.places().map(place => place.x) == [336.0, 264.0] and not session.is_busy()
}

test "whatever a player does, undoing it all brings the picture back to the start" (seed: u32) {
  var rng = random.new(seed)
  start = read_plan(the_twelve[Int(seed) % the_twelve.size].plan)
  var session = Session(start)
  for _ in 0..100 {
    give(edit session, drawn_input(edit rng, session.voyage()))
    for _ in 0..rng.below(8) { give(edit session, :frame) }
  }

  // No order or fall may go on by itself after an undo, however long the player waits.
  while session.logbook.can_undo() {
    session.undo()
    position = copy session.voyage()
    for _ in 0..rng.below(8) { give(edit session, :frame) }
    expect session.voyage() == position
  }

  run(edit session, 1.0)
  expect session.voyage() == start and session.places() == start.bodies.map(place_of)
}

// The models in this folder need these three, which only the session's own tests can write.
pub fn waiting_moves(session: Session) -> List<Move> {
  var moves = List<Move>()
  for move in session.waiting { moves.push(move) }
  moves
}

pub fn is_hovering(session: Session) -> Bool { session.hovered_partner is not none }

pub fn partway(edit rng: random.Rng, sheet: Standard) -> Session {
  method = moves_of(sheet)
  var session = Session(read_plan(sheet.plan))
  for move in method[..rng.below(method.size)] { expect session.logbook.make(move) }
  session
}
