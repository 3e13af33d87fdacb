import random
import ../rules/height { meter }
import ../rules/method { moves_of }
import ../rules/plan { read_plan }
import ../rules/twelve { the_twelve }
import ./commentary { commentary }
import ./demonstration { Demonstration }
import ./driving { drawn_input, give, tap }
import ./scene { scene }

// A session has to come back as it stood, or at its start if it was finished.
fn reloaded(take session: Session) -> Session {
  var back = read_place(session.logbook.start, write_place(session)) else panic("it was refused")
  if session.voyage().is_finished() { session.restart() }
  session.drop_all_but_position()
  expect not back.is_busy() and back.take_events().is_empty()
  back.advance(5.0)
  expect back.logbook == session.logbook and scene(back) == scene(session)
  expect commentary(back, false) == commentary(session, false)
  back
}

// Watches some of a demonstration, and then plays at random. Returns each position that it reloaded
// in.
fn play_with_reloads(seed: Int) -> List<Voyage> {
  sheet = the_twelve[seed % the_twelve.size]
  var rng = random.new(seed), session = Session(read_plan(sheet.plan)), positions = List<Voyage>()
  var demonstration = Demonstration.begin(edit session, moves_of(sheet))
  for _ in 0..rng.below(40) {
    session.advance(0.5)
    demonstration.advance(edit session, 0.5)
  }

  for _ in 0..6 {
    positions.push(session.voyage())
    session = reloaded(session)
    for _ in 0..rng.below(20) {
      for _ in 0..rng.below(8) { give(edit session, :frame) }
      give(edit session, drawn_input(edit rng, session.voyage()))
    }
  }

  positions
}

test "any play comes back as it stood, however often it's reloaded" (seed: u32) {
  _ = play_with_reloads(seed)
}

test "the drawn reloads come in midair, after a wreck, after a takeover and at the finish" {
  var positions = List<Voyage>()
  for seed in 0..60 { positions += play_with_reloads(seed) }
  expect positions.any(voyage => voyage.footing is :falling(_))
  expect positions.any(voyage => voyage.footing is :wrecked(_))
  expect positions.any(voyage => 0 < voyage.engineer_sluices < voyage.sluices)
  expect positions.any(voyage => voyage.is_finished())
}

test "a place that was saved by the first version to keep them still opens" {
  text = `{"journal":[{"sluice":1},"<","z"],"facing_left":[0],"spots":`
    + `[{"column":3,"height":5368709120},{"column":3,"height":5368709120}]}`
  session = read_place(read_plan(the_twelve[0].plan), text) else panic("it was refused")
  expect session.voyage().ship().height == 5 * meter and session.facing_left.has(0)
}

test "a place fits no other of the twelve, even one where its moves could be made" {
  index = each(0..the_twelve.size)
  var session = Session(read_plan(the_twelve[index].plan))
  tap(edit session, :right)
  for other, sheet in the_twelve {
    expect (read_place(read_plan(sheet.plan), write_place(session)) is not none) == (other == index)
  }
}
