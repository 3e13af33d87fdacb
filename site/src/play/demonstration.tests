import random
import ../drawing/lettering { glyph }
import ../drawing/reading { outlines, words }
import ../rules/method { estimate_for, moves_of }
import ../rules/plan { read_plan }
import ../rules/sheets { sheets }
import ./scene { scene }

test "every sheet can be finished with a player's controls, and lettered along the way" {
  sheet = sheets[each(0..sheets.size)]
  var session = Session(read_plan(sheet.plan))
  var demonstration = Demonstration.begin(edit session, moves_of(sheet))
  while not demonstration.is_over() {
    session.advance(0.2)
    demonstration.advance(edit session, 0.2)
    for letter in words(scene(session)).join("").chars {
      expect letter == ' ' or glyph(letter).1 != ""
    }
  }

  expect session.voyage().is_finished() and session.voyage().sluices == estimate_for(sheet)
}

test "with or without dialogs, each of the engineer's dashed lines is in view for a second" {
  (sheet, has_dialogs) = (sheets[each(0..sheets.size)], each(false, true))
  var rng = random.new(1), session = Session(read_plan(sheet.plan))
  var demonstration = Demonstration.begin(edit session, moves_of(sheet))

  // What was on offer at each tenth of a second. The line of a glide isn't an offer.
  var offers = List<List<Text>>()
  while not demonstration.is_over() {
    if has_dialogs and rng.below(8) == 0 {
      session.stand_by()
      session.advance(rng.float())
      offers.push([])
      demonstration.prepare(edit session)
    }

    session.advance(0.1)
    demonstration.advance(edit session, 0.1)
    lines = outlines(scene(session), :dashed)
    if session.take_events().any(event => event is :traded(_, _, _)) {
      expect lines.size == 1 and offers[offers.size - 9..].all(offer => offer == lines)
    }

    offers.push(if session.is_gliding() { [] } else { lines })
  }

  expect session.voyage().is_finished() and session.voyage().sluices == estimate_for(sheet)
}
