// A journal lists all that has been done to a logbook. Replaying it gives back the whole logbook,
// with its undos and revisions, and can only lead to a position that the rules allow.
import json { Json }
import ./logbook { Logbook }
import ./voyage { Move, Voyage }

// A `credit` is how many of the last move's sluices the engineer opened.
pub type Step = left | right | sink | helm(Size) | sluice(Size) | credit(Int) | undo | restart

// A journal is saved whole after every move, so the common steps get short names.
pub Step is Json {
  left as "<"
  right as ">"
  sink as "v"
  undo as "z"
  restart as "r"
}

pub fn step_for(move: Move) -> Step {
  match move {
    :sail(:left) => :left
    :sail(:right) => :right
    :sink => :sink
    :take_helm(ship) => :helm(ship)
    :open_sluice(partner) => :sluice(partner)
  }
}

// Returns false if the step is refused, or there's nothing for it to change.
pub fn Step.apply(self, edit logbook: Logbook) -> Bool {
  claim result or identical(logbook, old logbook)
  claim logbook.start == old logbook.start

  match self {
    :left => return logbook.make(:sail(:left))
    :right => return logbook.make(:sail(:right))
    :sink => return logbook.make(:sink)
    :helm(ship) => return logbook.make(:take_helm(ship))
    :sluice(partner) => return logbook.make(:open_sluice(partner))
    :credit(sluices) if can_credit(logbook.voyage, sluices) => logbook.credit_engineer(sluices)
    :undo if logbook.can_undo() => logbook.undo()
    :restart if logbook.can_restart() or logbook.moves().size > 0 => logbook.restart()
    else => return false
  }

  true
}

// A credit of no sluices matters only at the finish, which it marks as the engineer's.
fn can_credit(voyage: Voyage, sluices: Int) -> Bool {
  if sluices == 0 { return voyage.is_finished() }
  0 < sluices <= voyage.sluices - voyage.engineer_sluices
}

// Returns none unless every step can be taken.
pub fn replay(start: Voyage, journal: [Step]) -> Logbook? {
  claim identical(result, replayed(start, journal))

  var logbook = Logbook(start)
  for index, step in journal {
    invariant identical(replayed(start, journal[..index]), some(logbook))

    if not step.apply(edit logbook) {
      proof a_refusal_is_final(start, journal, index + 1)
      return none
    }
  }

  logbook
}

pub spec fn replayed(start: Voyage, journal: [Step]) -> Logbook? {
  opaque

  claim if result is some(logbook) { logbook.start == start }

  step = journal.last() else return Logbook(start)
  applied(step, try replayed(start, journal[..journal.size - 1]))
}

fn applied(step: Step, take logbook: Logbook) -> Logbook? {
  if step.apply(edit logbook) { logbook } else { none }
}

proof fn a_refusal_is_final(start: Voyage, journal: [Step], count: Size) {
  require count <= journal.size and replayed(start, journal[..count]) is none

  claim replayed(start, journal) is none

  if count < journal.size {
    a_refusal_is_final(start, journal[..journal.size - 1], count)
  }
}
