// A sluice ends at the dashed line that was on show, or else lapses. These tests read the line and
// the bodies from the scene.
import random
import ../drawing/marks { Mark }
import ../drawing/reading { outlines }
import ../rules/height { meter }
import ../rules/plan { read_plan }
import ../rules/twelve { the_twelve }
import ../rules/voyage { Voyage }
import ./aim { likeliest_partner }
import ./commentary { is_hopeless }
import ./driving { Input, at_rest, drawn_input, give, given, run, tap, tells_of_lapse }
import ./scene { scene }
import ./session { Session, is_hovering, partway, waiting_moves }

// These three give places down the paper.
fn y_for(height: Int) -> F64 { 662.0 - 36.0 * F64(height) / F64(meter) }

fn dashed_line(session: Session) -> F64? {
  lines = outlines(scene(session), :dashed)
  expect lines.size <= 1
  (try (try (try lines.first()).strip_prefix("M84 ")).strip_suffix("H1236")).to_float()
}

fn drawn_level(marks: [Mark], voyage: Voyage, body: Size) -> F64 {
  basin = body - voyage.ship_count()
  for mark in marks {
    :label(label) = mark else continue
    if basin < 0 and label.text == "{body + 1}" { return label.at.y + 10.0 }
    if basin >= 0 and label.text.starts_with("BASIN {Char("ABCDEF"[basin])}") {
      return label.at.y - 21.0
    }
  }

  panic("a body isn't on the drawing")
}

// This is a few units of height, on the paper.
const hair = 0.000_000_1

// Gives an input. If a sluice opens, its line must have been on show the moment before.
fn give_and_watch(edit session: Session, input: Input) -> ignorable Bool {
  before = copy session
  give(edit session, input)
  if not session.take_events().any(event => event is :traded(_, _, _)) {
    expect input == :undo or session.voyage().sluices <= before.voyage().sluices
    return false
  }

  expect dashed_line(before) == y_for(session.voyage().ship().height)
  true
}

// Follows a glide that has just begun, changing ship all the while. The line stays put, the picture
// gains no height and loses none, and both sides come to rest on the line.
fn watch_glide(edit session: Session, line: F64) {
  some(:gliding(ship, partner)) = session.motion?.style else panic("nothing is gliding")
  voyage = copy session.voyage()
  loop {
    marks = scene(session)
    (ship_y, partner_y) = (drawn_level(marks, voyage, ship), drawn_level(marks, voyage, partner))
    expect (ship_y - line).is_near(line - partner_y, hair)
    if not session.is_gliding() {
      expect ship_y.is_near(line, hair)
      return
    }

    expect outlines(marks, :dashed) == ["M84 {line}H1236"]
    give(edit session, :helm((session.voyage().helm + 1) % voyage.ship_count()))
    give(edit session, :frame)
  }
}

// A sluice waits for the moves that were ordered before it, and lapses if they change the ship's
// height, finish the sheet or end the offer.
fn would_lapse(session: Session, partner: Size) -> Bool {
  var voyage = copy session.voyage()
  for move in waiting_moves(session) {
    if not voyage.make(move) { continue }
    if move is :open_sluice(_) { return false }
    if voyage.is_finished() or voyage.ship().height != session.voyage().ship().height {
      return true
    }
  }

  voyage.offer(partner) is :refused(_)
}

// A sluice was ordered in one session, and had lapsed by the time that it came to rest as another.
fn check_lapse(ordered: Session, rested: Session) {
  // Unless the lapse holds a fall, a key that's still down sails on, so that much is left out.
  let_go = at_rest(given(given(given(ordered, :sluice), :lift(:left)), :lift(:right)))
  end = if let_go.is_falling() { rested } else { let_go }

  // The ship has lost the first meter of a fall, or the meters that were asked for, and no more.
  meters = max(1, waiting_moves(ordered).count(move => move == :sink))
  expect ordered.voyage().ship().height - end.voyage().ship().height <= meters * meter
  if end.is_falling() {
    expect end.is_fall_held and end.partner() == ordered.partner()
  }

  has_other_news = rested.is_wrecked() or rested.voyage().is_finished() or is_hopeless(rested)
  for input in [Input.frame, :hover(0), :hover(none), :lift(:left), :lift(:right)] {
    expect tells_of_lapse(given(rested, input)) == not has_other_news
  }

  orders = [Input.press(:left), :aim(:lower), :pick(0), :helm(1), :sluice, :hold, :undo, :restart]
  for order in orders { expect not tells_of_lapse(given(rested, order)) }
}

// Orders a sluice by key or by pointer, and keeps hands off. Returns whether it opened.
fn try_the_line(ordered: Session, is_picked: Bool) -> Bool {
  var session = copy ordered
  line = if session.is_gliding() { none } else { dashed_line(session) }
  expect session.can_open_sluice() == (line is not none)
  level = line else return false
  partner = session.partner() else panic("a line has no partner")
  is_due = not would_lapse(session, partner)

  var has_opened = give_and_watch(edit session, if is_picked { :pick(partner) } else { :sluice })
  while not has_opened and session.motion is not none {
    has_opened = give_and_watch(edit session, :frame)
  }

  expect has_opened == is_due
  if has_opened { watch_glide(edit session, level) } else { check_lapse(ordered, session) }
  if has_opened and not waiting_moves(ordered).any(move => move is :open_sluice(_)) {
    expect not tells_of_lapse(session)
  }

  has_opened
}

// Plays some of a method and goes on at random, trying the line on a copy after each input.
// Returns the sessions in which that opened a sluice, and those in which the sluice lapsed.
fn play_and_try_lines(seed: Int) -> (List<Session>, List<Session>) {
  var rng = random.new(seed), opened = List<Session>(), lapsed = List<Session>()
  var session = partway(edit rng, the_twelve[seed % the_twelve.size])
  session.advance(0.0)
  for _ in 0..40 {
    give_and_watch(edit session, drawn_input(edit rng, session.voyage()))
    if try_the_line(session, rng.below(2) == 0) {
      opened.push(session)
    } else if session.can_open_sluice() {
      lapsed.push(session)
    }

    pause = if rng.below(3) == 0 { rng.below(10) } else { 0 }
    for _ in 0..pause { give_and_watch(edit session, :frame) }
  }

  (opened, lapsed)
}

test "whatever came before, a sluice ends at the dashed line that was on show" (seed: u32) {
  _ = play_and_try_lines(seed)
}

test "the drawn sluices open in midair, under the pointer, and behind other orders" {
  var opened = List<Session>()
  for seed in 0..48 { opened += play_and_try_lines(seed).0 }
  expect opened.any(session => session.is_falling() and not session.is_fall_held)
  expect opened.any(session => session.is_fall_held)
  expect opened.any(session => is_hovering(session))
  expect opened.any(session => waiting_moves(session).any(move => move is :sail(_)))
  expect opened.any(session => waiting_moves(session).any(move => move is :open_sluice(_)))
}

test "the drawn sluices lapse at an edge, and on the level" {
  var lapsed = List<Session>()
  for seed in 0..48 { lapsed += play_and_try_lines(seed).1 }
  ends = lapsed.map(session => (session, at_rest(given(session, :sluice))))
  expect ends.any(((from, to)) => not from.is_falling() and to.is_falling())
  expect ends.any(
    ((from, to)) => to.is_falling() and from.partner() != likeliest_partner(to.voyage())
  )
  expect ends.any(
    ((from, to)) => from.voyage().ship().height == to.voyage().ship().height and tells_of_lapse(to)
  )
}

test "the dashed line stays with a sluice that's waiting its turn" {
  var session = Session(read_plan(the_twelve[1].plan))
  tap(edit session, :right)
  session.open_sluice()
  give(edit session, each(Input.hover(2), Input.aim(:higher), Input.pick(2)))
  expect dashed_line(session) == y_for(4 * meter)
  run(edit session, 3.0)
  expect session.voyage().ship().height == 4 * meter
}
