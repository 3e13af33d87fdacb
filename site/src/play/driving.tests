// Drives a session as a player and the page's clock would, for the tests in this folder.
import random
import ../rules/voyage { Heading, Voyage }
import ./aim { Turn }
import ./commentary { commentary }
import ./session { Session }

pub fn run(edit session: Session, seconds: F64) {
  for _ in 0..(seconds * 100.0).round().to_int_clamped() { session.advance(0.01) }
}

pub fn tap(edit session: Session, heading: Heading) {
  session.sail(heading)
  session.release(heading)
}

pub type Input =
  | press(Heading)
  | lift(Heading)
  | aim(Turn)
  | hover(Size?)
  | pick(Size)
  | helm(Size)
  | sluice
  | hold
  | undo
  | restart
  | frame

pub fn give(edit session: Session, input: Input) {
  match input {
    :press(heading) => session.give(:sail(heading))
    :lift(heading) => session.release(heading)
    :aim(turn) => session.give(:aim(turn))
    :hover(partner) => session.hover(partner)
    :pick(partner) => session.give(:pick(partner))
    :helm(ship) => session.give(:take_helm(ship))
    :sluice => session.give(:open_sluice)
    :hold => session.give(:hold_fall)
    :undo => session.give(:undo)
    :restart => session.give(:restart)

    // The page only keeps time while the session is busy.
    :frame => if session.is_busy() { session.advance(0.15) }
  }
}

pub fn given(take session: Session, input: Input) -> Session {
  give(edit session, input)
  session
}

pub fn at_rest(take session: Session) -> Session {
  while session.motion is not none { give(edit session, :frame) }
  session
}

pub fn drawn_input(edit rng: random.Rng, voyage: Voyage) -> Input {
  body = rng.below(voyage.bodies.size)
  heading: Heading = if rng.below(3) == 0 { :left } else { :right }
  match rng.below(40) {
    0 => :restart
    1..=2 => :undo
    3..=4 => :helm(rng.below(5))
    5..=6 => :hold
    7..=8 => :lift(heading)
    9..=15 => :press(heading)
    16..=18 => :aim(Turn.all[rng.below(2)])
    19..=20 => :hover(body)
    21 => :hover(none)
    22..=24 => :pick(body)
    25..=28 => :sluice
    else => :frame
  }
}

pub fn tells_of_lapse(session: Session) -> Bool {
  commentary(session, false).starts_with("The sluice lapsed. ")
}
