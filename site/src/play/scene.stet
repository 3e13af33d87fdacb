// Everything on the drawing that changes during a session.
import ../drawing/fleet { fleet }
import ../drawing/marks { Mark }
import ../drawing/meeting { open_pipe, proposal }
import ./session { Session }

pub fn scene(session: Session) -> List<Mark> {
  sluice_marks(session) + fleet(session.voyage(), session.places(), session.facing_left)
}

fn sluice_marks(session: Session) -> List<Mark> {
  voyage = session.voyage()
  if session.motion is some(motion) and motion.style is :gliding(ship, partner) {
    places = session.places()
    return open_pipe((places[ship], places[partner]), voyage.bodies[ship].height, motion.progress())
  }

  proposal(voyage, session.partner() else return [])
}
