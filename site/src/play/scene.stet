// Everything on the drawing that changes during a session.
import ../drawing/fleet { fleet }
import ../drawing/marks { Mark }
import ../drawing/meeting { open_pipe, proposal }
import ../drawing/wrecks { fresh_wreck, past_wrecks }
import ./pointing { valve_marks }
import ./session { Session }

pub fn scene(session: Session) -> List<Mark> {
  revisions = session.logbook.revisions
  past_count = if session.is_wrecked() { revisions.size - 1 } else { revisions.size }
  break_up = break_up_progress(session)

  var marks = past_wrecks(revisions, past_count) + sluice_marks(session)
  marks += fleet(
    session.voyage(),
    session.places(),
    session.facing_left,
    is_helm_lost: break_up is not none,
  )
  if break_up is some(progress) {
    marks += fresh_wreck(revisions[past_count], past_count, progress)
  }

  marks + valve_marks(session)
}

// This is none until a wrecked ship has been seen to strike.
fn break_up_progress(session: Session) -> F64? {
  if not session.is_wrecked() { return none }
  motion = session.motion else return 1.0
  if motion.style == :breaking_up { motion.progress() } else { none }
}

fn sluice_marks(session: Session) -> List<Mark> {
  voyage = session.voyage()
  if session.motion is some(motion) and motion.style is :gliding(ship, partner) {
    places = session.places()
    return open_pipe((places[ship], places[partner]), voyage.bodies[ship].height, motion.progress())
  }

  if not session.can_open_sluice() and not session.is_aimed() { return [] }
  proposal(voyage, session.partner() else return [])
}
