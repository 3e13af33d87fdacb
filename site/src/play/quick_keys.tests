// Keys that are pressed faster than their moves play out, compared with plain models.
import random
import ../rules/method { moves_of }
import ../rules/plan { read_plan }
import ../rules/twelve { Standard, the_twelve }
import ../rules/voyage { Heading, Voyage }
import ./commentary { commentary }
import ./driving { Input, at_rest, give, given }
import ./session { Session, partway }

// Every fall that sailing straight on would begin, from any position in a sheet's method.
fn falls_on(sheet: Standard) -> List<Voyage> {
  var falls = List<Voyage>(), position = read_plan(sheet.plan)
  for move in moves_of(sheet) {
    for heading in Heading.all {
      var voyage = position
      while not voyage.is_finished() and voyage.make(:sail(heading)) {}
      if voyage.footing is :falling(_) and not falls.has(voyage) { falls.push(voyage) }
    }

    expect position.make(move)
  }

  falls
}

test "in any held fall, each press of F drops one meter, however soon it comes" (seed: u32) {
  var rng = random.new(seed)
  for fall in falls_on(the_twelve[Int(seed) % the_twelve.size]) {
    var session = given(Session(fall), :hold), expected = copy fall
    for _ in 0..rng.below(15) {
      give(edit session, :hold)
      _ = expected.make(:sink)
      while rng.below(3) == 0 { give(edit session, :frame) }
    }

    rested = at_rest(session)
    expect rested.voyage().ship() == expected.ship() and rested.voyage() == expected
  }
}

// What should come of sails, sluices and presses of F that all have to wait their turn.
data Foreseen { voyage: Voyage, has_lapsed: Bool = false, has_fallen: Bool = false }

fn foresee(start: Voyage, partner: Size, keys: [Input]) -> Foreseen {
  var end = Foreseen { voyage: start }
  orders = keys.filter(key => key != :sluice or start.offer(partner) is :meeting(_, _))
  for at, order in orders {
    if order == :sluice {
      if end.voyage.make(:open_sluice(partner)) { break }
      end.has_lapsed = true
    }

    if order is :press(heading) { _ = end.voyage.make(:sail(heading)) }
    if end.voyage.ship().height == start.ship().height and not end.voyage.is_finished() { continue }

    later = orders[at + 1..]
    end.has_lapsed = end.has_lapsed or later.has(:sluice)
    end.has_fallen = end.voyage.footing is :falling(_)
    if later.has(:sluice) or later.has(:hold) {
      for _ in 1..later.count(key => key == :hold) { _ = end.voyage.make(:sink) }
    } else {
      while end.voyage.make(:sink) {}
    }

    break
  }

  end
}

// An undo with nothing to undo still takes a moment, in which all of the keys are pressed.
fn after_quick_keys(start: Voyage, partner: Size, keys: [Input]) -> Session {
  var session = given(Session(start), :undo)
  session.choose(partner)
  for key in keys {
    give(edit session, key)
    if key is :press(heading) { give(edit session, :lift(heading)) }
  }

  at_rest(session)
}

test "any quick run of sails, sluices and presses of F ends as foreseen" (seed: u32) {
  var rng = random.new(seed)
  for _ in 0..30 {
    start = copy partway(edit rng, the_twelve[Int(seed) % the_twelve.size]).voyage()
    if start.footing != :steady { continue }
    partner = rng.below(start.bodies.size)
    onward = Input.press(Heading.all[rng.below(2)])
    choices = [onward, onward, :press(:left), :press(:right), :hold, :hold, :sluice]
    keys = List.filled_by(rng.below(12), _ => choices[rng.below(choices.size)])

    (session, foreseen) = (after_quick_keys(start, partner, keys), foresee(start, partner, keys))
    expect session.voyage().ship() == foreseen.voyage.ship()
    expect session.voyage() == foreseen.voyage and session.has_lapsed == foreseen.has_lapsed
    if foreseen.has_fallen { continue }
    without_f = after_quick_keys(start, partner, keys.filter(key => key != :hold))
    expect commentary(session, false) == commentary(without_f, false)
  }
}
