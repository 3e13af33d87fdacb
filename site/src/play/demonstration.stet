// The engineer plays a sheet's method, with the same controls that a player has.
import ../rules/voyage { Move }
import ./session { Session }

const seconds_to_read_offer = 1.0
const seconds_to_change_ship = 0.4

pub type Demonstration { moves: List<Move>, made: Size = 0, pause: F64 = 0.6 }

pub fn Demonstration.begin(edit session: Session, take moves: List<Move>) -> Demonstration {
  session.restart()
  var demonstration = Demonstration { moves }
  demonstration.prepare(edit session)
  demonstration
}

pub fn Demonstration.is_over(self) -> Bool { @made == @moves.size }

pub fn Demonstration.advance(edit self, edit session: Session, seconds: F64) {
  // The engineer's share grows by just the sluices that the engineer opens.
  spec before = old session.voyage()
  claim session.voyage().engineer_sluices - before.engineer_sluices
    == session.voyage().sluices - before.sluices

  // No offer is drawn during a glide, so the time to read one starts afterward.
  if not session.is_gliding() { @pause -= seconds }
  if @pause > 0.0 or session.motion is not none { return }
  earlier_sluices = session.voyage().sluices
  match @moves.get(@made) else return {
    :take_helm(ship) => {
      session.take_helm(ship)
      @pause = seconds_to_change_ship
    }
    :sail(heading) => {
      session.sail(heading)
      session.release(heading)
      session.hold_fall()
    }
    :sink => session.hold_fall()
    :open_sluice(partner) => session.pick(partner)
  }

  session.credit_engineer(session.voyage().sluices - earlier_sluices)
  @made += 1
  @prepare(edit session)
}

// If a sluice is next, its dashed line is left on show for a moment. That starts over each time
// this is called, so call it whenever the drawing comes back into view.
pub fn Demonstration.prepare(edit self, edit session: Session) {
  some(:open_sluice(partner)) = @moves.get(@made) else return
  session.choose(partner)
  @pause = seconds_to_read_offer
}
