import random
import ../drawing/lettering { glyph }
import ../drawing/reading { outlines, words }
import ../rules/draft { Desk, Draft }
import ../rules/layout { cell }
import ../rules/link { code_of, sheet_in }
import ../rules/method { estimate_for, moves_of }
import ../rules/plan { read_plan }
import ../rules/twelve { the_twelve }
import ../rules/stroke { Stroke, Tool }
import ./commentary { commentary }
import ./driving { Input, at_rest, drawn_input, give }
import ./scene { scene }

test "every sheet can be finished with a player's controls, and lettered along the way" {
  sheet = the_twelve[each(0..the_twelve.size)]
  var session = Session(read_plan(sheet.plan))
  var demonstration = Demonstration.begin(edit session, moves_of(sheet))
  while not demonstration.is_over() {
    session.advance(0.2)
    demonstration.advance(edit session, 0.2)
    for letter in words(scene(session)).join("").chars {
      expect letter == ' ' or glyph(letter).1 != ""
    }
  }

  expect session.voyage().is_finished() and session.voyage().sluices == estimate_for(sheet.method)
}

test "with or without dialogs, each of the engineer's dashed lines is in view for a second" {
  (sheet, has_dialogs) = (the_twelve[each(0..the_twelve.size)], each(false, true))
  var rng = random.new(1), session = Session(read_plan(sheet.plan))
  var demonstration = Demonstration.begin(edit session, moves_of(sheet))

  // What was on offer at each tenth of a second. The line of a glide isn't an offer.
  var offers = List<List<Text>>()
  while not demonstration.is_over() {
    if has_dialogs and rng.below(8) == 0 {
      session.pause()
      session.advance(rng.float())
      offers.push([])
      demonstration.prepare(edit session)
    }

    session.advance(0.1)
    demonstration.advance(edit session, 0.1)
    lines = outlines(scene(session), :dashed)
    if session.take_events().any(event => event is :traded(_, _, _)) {
      expect lines.size == 1 and offers[offers.size - 9..].all(offer => offer == lines)
    }

    offers.push(if session.is_gliding() { [] } else { lines })
  }

  expect session.voyage().is_finished() and session.voyage().sluices == estimate_for(sheet.method)
}

// Everything is drawn in a corner of the grid, so that things overlap and some trials finish.
fn drawn_desk(edit rng: random.Rng) -> Desk {
  var desk = Desk(Draft {})
  for tool in [Tool.ship, :harbor] + List.filled_by(rng.below(8), _ => Tool.all[rng.below(4)]) {
    rows = if tool == :harbor { 2 } else { 6 }
    ends = List.filled_by(2, _ => cell(1 + rng.below(5), rng.below(rows)))
    _ = desk.lay_out(Stroke { tool, from: ends[0], to: ends[1] }.drawn_on(desk.draft.layout))
  }

  desk
}

// Plays a drawn layout at random. If that finishes it, it's issued, shared and demonstrated, and
// this returns its method.
fn try_and_demonstrate(edit rng: random.Rng) -> List<Move> {
  var desk = drawn_desk(edit rng)
  start = desk.draft.layout.start() catch _ { return [] }
  var trial = Session(start)
  for _ in 0..300 {
    if not trial.voyage().is_finished() { give(edit trial, drawn_input(edit rng, trial.voyage())) }
  }

  expect scene(trial).size > 0 and commentary(trial, false) != ""
  if not trial.voyage().is_finished() { return [] }
  desk.note_finish(copy desk.draft.layout, trial.logbook.moves())
  issued = desk.draft.issued() else panic("a finish didn't check the draft")
  sheet = sheet_in(code_of(issued)) else panic("an issued sheet's link was refused")

  var session = Session(sheet.start)
  var demonstration = Demonstration.begin(edit session, sheet.moves)
  while not demonstration.is_over() {
    session.advance(0.1)
    demonstration.advance(edit session, 0.1)
  }

  expect session.logbook.moves() == trial.logbook.moves()
  expect session.voyage().bodies == trial.voyage().bodies and session.voyage().was_demonstrated
  expect session.voyage().sluices == estimate_for(sheet.design.method)
  sheet.moves
}

test "however a trial is finished, the sheet's link demonstrates the same moves" (seed: u32) {
  var rng = random.new(seed)
  for _ in 0..5 { _ = try_and_demonstrate(edit rng) }
}

test "the drawn trials change ship, open sluices in midair and finish by falling" {
  var rng = random.new(1)
  methods = List.filled_by(1000, _ => try_and_demonstrate(edit rng))
  expect methods.any(moves => moves.any(move => move is :take_helm(_)))
  expect methods.any(moves => moves.last() == :sink)
  expect methods.any(
    moves => moves.find(:sink) is some(at) and moves.get(at + 1) is some(:open_sluice(_))
  )
}

// Whether the engineer opened each sluice that counts, and the same for those restarted away.
data Openers { counted: List<Bool> = [], restarted: List<List<Bool>> = [] }

fn Openers.catch_up(edit self, session: Session, is_engineer: Bool) {
  @counted.truncate(session.voyage().sluices)
  while @counted.size < session.voyage().sluices { @counted.push(is_engineer) }
  expect session.voyage().engineer_sluices == @counted.count(it => it)
}

test "through any takeovers, undos and restarts, each sluice stays its opener's" (seed: u32) {
  sheet = the_twelve[Int(seed) % the_twelve.size]
  var rng = random.new(seed), session = Session(read_plan(sheet.plan)), openers = Openers {}
  for _ in 0..100 {
    is_asking = rng.below(15) == 0
    drawn = if rng.below(4) == 0 { Input.undo } else { drawn_input(edit rng, session.voyage()) }
    input = if is_asking { Input.restart } else { drawn }
    give(edit session, input)
    if input == :restart and openers.counted.size > 0 { openers.restarted.push(openers.counted) }
    if input == :undo and session.voyage().sluices > openers.counted.size {
      openers.counted = openers.restarted.pop() else panic("an undo opened a sluice")
    }

    openers.catch_up(session, false)
    if not is_asking { continue }
    var demonstration = Demonstration.begin(edit session, moves_of(sheet))
    for _ in 0..rng.below(30) {
      session.advance(0.3)
      demonstration.advance(edit session, 0.3)
    }

    // A sluice that the engineer had left waiting would be the engineer's too.
    openers.catch_up(at_rest(session), true)
  }
}
