import random
import ../drawing/marks { Mark }
import ../drawing/reading { outlines }
import ../rules/body { ship_at }
import ../rules/height { meter }
import ../rules/method { moves_of }
import ../rules/plan { read_plan }
import ../rules/sheets { Sheet, sheets }
import ./commentary { commentary, is_hopeless }
import ./demonstration { Demonstration }
import ./scene { scene }

pub fn run(edit session: Session, seconds: F64) {
  for _ in 0..(seconds * 100.0).round().to_int_clamped() { session.advance(0.01) }
}

pub fn tap(edit session: Session, heading: Heading) {
  session.sail(heading)
  session.release(heading)
}

test "a short press sails one length, and a long one sails on to the wall" {
  var session = Session(read_plan("1.....#_"))
  session.sail(:right)
  run(edit session, 0.2)
  session.release(:right)
  run(edit session, 1.0)
  expect session.voyage().ship() == ship_at(1, 0)

  session.sail(:right)
  run(edit session, 2.0)
  expect session.voyage().ship() == ship_at(5, 0) and not session.is_busy()
}

test "quick taps all count, but not past a fall" {
  var session = Session(read_plan("1.......\n###...._"))
  for _ in 0..6 { tap(edit session, :right) }
  run(edit session, 3.0)
  expect session.voyage().ship() == ship_at(3, 0)
}

test "a key that's held for one ship doesn't sail the next" {
  var session = Session(read_plan("2.1...._"))
  session.sail(:right)
  session.take_helm(1)
  run(edit session, 1.0)
  expect session.voyage().bodies == [ship_at(3, 0), ship_at(0, 0)]
}

test "undo in the middle of a move takes it back, and cancels what was waiting" {
  start = read_plan("1......_")
  var session = Session(start)
  tap(edit session, :right)
  session.sail(:right)
  run(edit session, 0.1)
  session.undo()
  run(edit session, 1.0)
  expect session.voyage() == start and session.places() == start.bodies.map(place_of)
}

// The ship has just left a ledge at 12 m, and there's a basin at 2 m.
fn over_the_edge() -> Session {
  var session = Session(read_plan(sheets[6].plan))
  for _ in 0..3 { tap(edit session, :right) }
  run(edit session, 0.5)
  session
}

test "a held fall stays put, goes down a meter at a time, and ends when it's let go" {
  var session = over_the_edge()
  for expected in [11, 10] {
    session.hold_fall()
    run(edit session, 5.0)
    expect session.voyage().ship().height == expected * meter and not session.is_busy()
  }

  tap(edit session, :left)
  run(edit session, 6.0)
  expect session.voyage().footing == :wrecked(12 * meter)
}

test "presses of F that are left over at a landing don't hold the next fall" {
  var session = Session(read_plan("1..\n#..\n#..\n#..\n##.\n##_"))
  tap(edit session, :right)
  for _ in 0..6 { session.hold_fall() }
  while session.is_falling() { run(edit session, 0.01) }
  tap(edit session, :right)
  expect at_rest(session).voyage().is_finished()
}

test "undoing a sluice in midair holds the fall" {
  var session = over_the_edge()
  session.open_sluice()
  run(edit session, 3.0)
  expect session.voyage().ship().height == 13 * meter / 2
  session.undo()
  run(edit session, 5.0)
  expect session.voyage().ship().height == 11 * meter and session.is_fall_held
}

test "a double press opens one sluice, and is no lapse" {
  var session = Session(read_plan(sheets[1].plan))
  if each(false, true) { tap(edit session, :right) }
  session.open_sluice()
  session.open_sluice()
  run(edit session, 5.0)
  expect session.voyage().sluices == 1 and not tells_of_lapse(session)
}

pub type Input =
  | press(Heading)
  | lift(Heading)
  | aim(Turn)
  | hover(Size?)
  | pick(Size)
  | helm(Size)
  | sluice
  | hold
  | undo
  | restart
  | frame

pub fn give(edit session: Session, input: Input) {
  match input {
    :press(heading) => session.give(:sail(heading))
    :lift(heading) => session.release(heading)
    :aim(turn) => session.give(:aim(turn))
    :hover(partner) => session.hover(partner)
    :pick(partner) => session.give(:pick(partner))
    :helm(ship) => session.give(:take_helm(ship))
    :sluice => session.give(:open_sluice)
    :hold => session.give(:hold_fall)
    :undo => session.give(:undo)
    :restart => session.give(:restart)

    // The page only keeps time while the session is busy.
    :frame => if session.is_busy() { session.advance(0.15) }
  }
}

fn given(take session: Session, input: Input) -> Session {
  give(edit session, input)
  session
}

fn at_rest(take session: Session) -> Session {
  while session.motion is not none { give(edit session, :frame) }
  session
}

pub fn drawn_input(edit rng: random.Rng, voyage: Voyage) -> Input {
  body = rng.below(voyage.bodies.size)
  heading: Heading = if rng.below(3) == 0 { :left } else { :right }
  match rng.below(40) {
    0 => :restart
    1..=2 => :undo
    3..=4 => :helm(rng.below(5))
    5..=6 => :hold
    7..=8 => :lift(heading)
    9..=15 => :press(heading)
    16..=18 => :aim(Turn.all[rng.below(2)])
    19..=20 => :hover(body)
    21 => :hover(none)
    22..=24 => :pick(body)
    25..=28 => :sluice
    else => :frame
  }
}

test "whatever a player does, undoing it all brings the picture back to the start" (seed: u32) {
  var rng = random.new(seed)
  start = read_plan(sheets[Int(seed) % sheets.size].plan)
  var session = Session(start)
  for _ in 0..100 {
    give(edit session, drawn_input(edit rng, session.voyage()))
    for _ in 0..rng.below(8) { give(edit session, :frame) }
  }

  // No order or fall may go on by itself after an undo, however long the player waits.
  while session.logbook.can_undo() {
    session.undo()
    position = copy session.voyage()
    for _ in 0..rng.below(8) { give(edit session, :frame) }
    expect session.voyage() == position
  }

  run(edit session, 1.0)
  expect session.voyage() == start and session.places() == start.bodies.map(place_of)
}

// Whether the engineer opened each sluice that counts, and the same for those restarted away.
data Openers { counted: List<Bool> = [], restarted: List<List<Bool>> = [] }

fn Openers.catch_up(edit self, session: Session, is_engineer: Bool) {
  @counted.truncate(session.voyage().sluices)
  while @counted.size < session.voyage().sluices { @counted.push(is_engineer) }
  expect session.voyage().engineer_sluices == @counted.count(it => it)
}

test "through any takeovers, undos and restarts, each sluice stays its opener's" (seed: u32) {
  sheet = sheets[Int(seed) % sheets.size]
  var rng = random.new(seed), session = Session(read_plan(sheet.plan)), openers = Openers {}
  for _ in 0..100 {
    is_asking = rng.below(15) == 0
    drawn = if rng.below(4) == 0 { Input.undo } else { drawn_input(edit rng, session.voyage()) }
    input = if is_asking { Input.restart } else { drawn }
    give(edit session, input)
    if input == :restart and openers.counted.size > 0 { openers.restarted.push(openers.counted) }
    if input == :undo and session.voyage().sluices > openers.counted.size {
      openers.counted = openers.restarted.pop() else panic("an undo opened a sluice")
    }

    openers.catch_up(session, false)
    if not is_asking { continue }
    var demonstration = Demonstration.begin(edit session, moves_of(sheet))
    for _ in 0..rng.below(30) {
      session.advance(0.3)
      demonstration.advance(edit session, 0.3)
    }

    // A sluice that the engineer had left waiting would be the engineer's too.
    openers.catch_up(at_rest(session), true)
  }
}

// These three give places down the paper.
fn y_for(height: Int) -> F64 { 662.0 - 36.0 * F64(height) / F64(meter) }

fn dashed_line(session: Session) -> F64? {
  lines = outlines(scene(session), :dashed)
  expect lines.size <= 1
  (try (try (try lines.first()).strip_prefix("M84 ")).strip_suffix("H1236")).to_float()
}

fn drawn_level(marks: [Mark], voyage: Voyage, body: Size) -> F64 {
  basin = body - voyage.ship_count()
  for mark in marks {
    :label(label) = mark else continue
    if basin < 0 and label.text == "{body + 1}" { return label.at.y + 10.0 }
    if basin >= 0 and label.text.starts_with("BASIN {Char("ABCDEF"[basin])}") {
      return label.at.y - 21.0
    }
  }

  panic("a body isn't on the drawing")
}

// This is a few units of height, on the paper.
const hair = 0.000_000_1

// Gives an input. If a sluice opens, its line must have been on show the moment before.
fn give_and_watch(edit session: Session, input: Input) -> ignorable Bool {
  before = copy session
  give(edit session, input)
  if not session.take_events().any(event => event is :traded(_, _, _)) {
    expect input == :undo or session.voyage().sluices <= before.voyage().sluices
    return false
  }

  expect dashed_line(before) == y_for(session.voyage().ship().height)
  true
}

// Follows a glide that has just begun, changing ship all the while. The line stays put, the picture
// gains no height and loses none, and both sides come to rest on the line.
fn watch_glide(edit session: Session, line: F64) {
  some(:gliding(ship, partner)) = session.motion?.style else panic("nothing is gliding")
  voyage = copy session.voyage()
  loop {
    marks = scene(session)
    (ship_y, partner_y) = (drawn_level(marks, voyage, ship), drawn_level(marks, voyage, partner))
    expect (ship_y - line).is_near(line - partner_y, hair)
    if not session.is_gliding() {
      expect ship_y.is_near(line, hair)
      return
    }

    expect outlines(marks, :dashed) == ["M84 {line}H1236"]
    give(edit session, :helm((session.voyage().helm + 1) % voyage.ship_count()))
    give(edit session, :frame)
  }
}

// A sluice waits for the moves that were ordered before it, and lapses if they change the ship's
// height, finish the sheet or end the offer.
fn would_lapse(session: Session, partner: Size) -> Bool {
  var voyage = copy session.voyage()
  for move in session.waiting {
    if not voyage.make(move) { continue }
    if move is :open_sluice(_) { return false }
    if voyage.is_finished() or voyage.ship().height != session.voyage().ship().height {
      return true
    }
  }

  voyage.offer(partner) is :refused(_)
}

fn tells_of_lapse(session: Session) -> Bool {
  commentary(session, false).starts_with("The sluice lapsed. ")
}

// A sluice was ordered in one session, and had lapsed by the time that it came to rest as another.
fn check_lapse(ordered: Session, rested: Session) {
  // Unless the lapse holds a fall, a key that's still down sails on, so that much is left out.
  let_go = at_rest(given(given(given(ordered, :sluice), :lift(:left)), :lift(:right)))
  end = if let_go.is_falling() { rested } else { let_go }

  // The ship has lost the first meter of a fall, or the meters that were asked for, and no more.
  meters = max(1, ordered.waiting.count(move => move == :sink))
  expect ordered.voyage().ship().height - end.voyage().ship().height <= meters * meter
  if end.is_falling() {
    expect end.is_fall_held and end.partner() == ordered.partner()
  }

  has_other_news = rested.is_wrecked() or rested.voyage().is_finished() or is_hopeless(rested)
  for input in [Input.frame, :hover(0), :hover(none), :lift(:left), :lift(:right)] {
    expect tells_of_lapse(given(rested, input)) == not has_other_news
  }

  orders = [Input.press(:left), :aim(:lower), :pick(0), :helm(1), :sluice, :hold, :undo, :restart]
  for order in orders { expect not tells_of_lapse(given(rested, order)) }
}

// Orders a sluice by key or by pointer, and keeps hands off. Returns whether it opened.
fn try_the_line(ordered: Session, is_picked: Bool) -> Bool {
  var session = copy ordered
  line = if session.is_gliding() { none } else { dashed_line(session) }
  expect session.can_open_sluice() == (line is not none)
  level = line else return false
  partner = session.partner() else panic("a line has no partner")
  is_due = not would_lapse(session, partner)

  var has_opened = give_and_watch(edit session, if is_picked { :pick(partner) } else { :sluice })
  while not has_opened and session.motion is not none {
    has_opened = give_and_watch(edit session, :frame)
  }

  expect has_opened == is_due
  if has_opened { watch_glide(edit session, level) } else { check_lapse(ordered, session) }
  if has_opened and not ordered.waiting.any(move => move is :open_sluice(_)) {
    expect not tells_of_lapse(session)
  }

  has_opened
}

fn partway(edit rng: random.Rng, sheet: Sheet) -> Session {
  method = moves_of(sheet)
  var session = Session(read_plan(sheet.plan))
  for move in method[..rng.below(method.size)] { expect session.logbook.make(move) }
  session
}

// Plays some of a method and goes on at random, trying the line on a copy after each input.
// Returns the sessions in which that opened a sluice, and those in which the sluice lapsed.
fn play_and_try_lines(seed: Int) -> (List<Session>, List<Session>) {
  var rng = random.new(seed), opened = List<Session>(), lapsed = List<Session>()
  var session = partway(edit rng, sheets[seed % sheets.size])
  session.advance(0.0)
  for _ in 0..40 {
    give_and_watch(edit session, drawn_input(edit rng, session.voyage()))
    if try_the_line(session, rng.below(2) == 0) {
      opened.push(session)
    } else if session.can_open_sluice() {
      lapsed.push(session)
    }

    pause = if rng.below(3) == 0 { rng.below(10) } else { 0 }
    for _ in 0..pause { give_and_watch(edit session, :frame) }
  }

  (opened, lapsed)
}

test "whatever came before, a sluice ends at the dashed line that was on show" (seed: u32) {
  _ = play_and_try_lines(seed)
}

test "the drawn sluices open in midair, under the pointer, and behind other orders" {
  var opened = List<Session>()
  for seed in 0..48 { opened += play_and_try_lines(seed).0 }
  expect opened.any(session => session.is_falling() and not session.is_fall_held)
  expect opened.any(session => session.is_fall_held)
  expect opened.any(session => session.hovered_partner is not none)
  expect opened.any(session => session.waiting.any(move => move is :sail(_)))
  expect opened.any(session => session.waiting.any(move => move is :open_sluice(_)))
}

test "the drawn sluices lapse at an edge, and on the level" {
  var lapsed = List<Session>()
  for seed in 0..48 { lapsed += play_and_try_lines(seed).1 }
  ends = lapsed.map(session => (session, at_rest(given(session, :sluice))))
  expect ends.any(((from, to)) => not from.is_falling() and to.is_falling())
  expect ends.any(
    ((from, to)) => to.is_falling() and from.partner() != likeliest_partner(to.voyage())
  )
  expect ends.any(
    ((from, to)) => from.voyage().ship().height == to.voyage().ship().height and tells_of_lapse(to)
  )
}

// Every fall that sailing straight on would begin, from any position in a sheet's method.
fn falls_on(sheet: Sheet) -> List<Voyage> {
  var falls = List<Voyage>(), position = read_plan(sheet.plan)
  for move in moves_of(sheet) {
    for heading in Heading.all {
      var voyage = position
      while not voyage.is_finished() and voyage.make(:sail(heading)) {}
      if voyage.footing is :falling(_) and not falls.has(voyage) { falls.push(voyage) }
    }

    expect position.make(move)
  }

  falls
}

test "in any held fall, each press of F drops one meter, however soon it comes" (seed: u32) {
  var rng = random.new(seed)
  for fall in falls_on(sheets[Int(seed) % sheets.size]) {
    var session = given(Session(fall), :hold), expected = copy fall
    for _ in 0..rng.below(15) {
      give(edit session, :hold)
      _ = expected.make(:sink)
      while rng.below(3) == 0 { give(edit session, :frame) }
    }

    rested = at_rest(session)
    expect rested.voyage().ship() == expected.ship() and rested.voyage() == expected
  }
}

// What should come of sails, sluices and presses of F that all have to wait their turn.
data Foreseen { voyage: Voyage, has_lapsed: Bool = false, has_fallen: Bool = false }

fn foresee(start: Voyage, partner: Size, keys: [Input]) -> Foreseen {
  var end = Foreseen { voyage: start }
  orders = keys.filter(key => key != :sluice or start.offer(partner) is :meeting(_, _))
  for at, order in orders {
    if order == :sluice {
      if end.voyage.make(:open_sluice(partner)) { break }
      end.has_lapsed = true
    }

    if order is :press(heading) { _ = end.voyage.make(:sail(heading)) }
    if end.voyage.ship().height == start.ship().height and not end.voyage.is_finished() { continue }

    later = orders[at + 1..]
    end.has_lapsed = end.has_lapsed or later.has(:sluice)
    end.has_fallen = end.voyage.footing is :falling(_)
    if later.has(:sluice) or later.has(:hold) {
      for _ in 1..later.count(key => key == :hold) { _ = end.voyage.make(:sink) }
    } else {
      while end.voyage.make(:sink) {}
    }

    break
  }

  end
}

// An undo with nothing to undo still takes a moment, in which all of the keys are pressed.
fn after_quick_keys(start: Voyage, partner: Size, keys: [Input]) -> Session {
  var session = given(Session(start), :undo)
  session.choose(partner)
  for key in keys {
    give(edit session, key)
    if key is :press(heading) { give(edit session, :lift(heading)) }
  }

  at_rest(session)
}

test "any quick run of sails, sluices and presses of F ends as foreseen" (seed: u32) {
  var rng = random.new(seed)
  for _ in 0..30 {
    start = copy partway(edit rng, sheets[Int(seed) % sheets.size]).voyage()
    if start.footing != :steady { continue }
    partner = rng.below(start.bodies.size)
    onward = Input.press(Heading.all[rng.below(2)])
    choices = [onward, onward, :press(:left), :press(:right), :hold, :hold, :sluice]
    keys = List.filled_by(rng.below(12), _ => choices[rng.below(choices.size)])

    (session, foreseen) = (after_quick_keys(start, partner, keys), foresee(start, partner, keys))
    expect session.voyage().ship() == foreseen.voyage.ship()
    expect session.voyage() == foreseen.voyage and session.has_lapsed == foreseen.has_lapsed
    if foreseen.has_fallen { continue }
    without_f = after_quick_keys(start, partner, keys.filter(key => key != :hold))
    expect commentary(session, false) == commentary(without_f, false)
  }
}

test "the dashed line stays with a sluice that's waiting its turn" {
  var session = Session(read_plan(sheets[1].plan))
  tap(edit session, :right)
  session.open_sluice()
  give(edit session, each(Input.hover(2), Input.aim(:higher), Input.pick(2)))
  expect dashed_line(session) == y_for(4 * meter)
  run(edit session, 3.0)
  expect session.voyage().ship().height == 4 * meter
}

test "a change of ship cancels the orders that were waiting" {
  var session = Session(read_plan(sheets[2].plan))
  for _ in 0..2 { tap(edit session, :right) }
  session.open_sluice()
  session.take_helm(1)
  run(edit session, 3.0)
  expect session.voyage().bodies[..2] == [ship_at(5, 0), ship_at(1, 0)]
}

test "nothing is said of a sluice that the player cancels" {
  var session = Session(read_plan(sheets[2].plan))
  tap(edit session, :right)
  session.open_sluice()
  match each(some(Order.next_ship), some(Order.undo), some(Order.restart), none) {
    some(order) => session.give(order)
    none => session.set_aside()
  }

  run(edit session, 3.0)
  expect session.voyage().sluices == 0 and not tells_of_lapse(session)
}

test "a convoy that has arrived spreads out along the quay" {
  var session = Session(read_plan("21__"))
  tap(edit session, :right)
  session.take_helm(1)
  session.sail(:right)
  run(edit session, 3.0)
  expect session.places().map(place => place.x) == [336.0, 264.0] and not session.is_busy()
}
