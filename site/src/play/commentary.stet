// The line under the drawing, which says in words what the drawing shows.
import ../rules/budget { is_finished_by, is_out_of_height, the_warning_is_never_a_false_alarm }
import ../rules/height { Height, drop_in_meters, in_meters }
import ../rules/names { name_of }
import ../rules/voyage { Move, Voyage, rated_drop }
import ./session { Session }

pub fn commentary(session: Session, is_demonstrating: Bool) -> Text {
  if session.voyage().footing is :wrecked(from) { return describe_wreck(session.voyage(), from) }
  lapse = if session.has_lapsed { "The sluice lapsed. " } else { "" }
  if session.is_gliding() { return "{lapse}The sluice is open. Kindly stand by." }
  if session.voyage().is_finished() { return "The whole convoy is berthed." }
  if is_hopeless(session) {
    return "There is no longer enough height on this sheet. Kindly undo."
  }

  offer = match session.partner() {
    some(partner) => describe_offer(session.voyage(), partner)
    none => "There is nothing to open a sluice to."
  }

  if is_demonstrating { return "The engineer has the helm. {offer}" }
  "{lapse}{situation(session)}{offer}"
}

// A falling ship is left to finish its fall before it's told.
pub fn is_hopeless(session: Session) -> Bool {
  claim every moves: List<Move> { not (result and is_finished_by(session.voyage(), moves)) } by {
    the_warning_is_never_a_false_alarm(session.voyage(), moves)
  }

  not session.is_falling() and is_out_of_height(session.voyage())
}

fn situation(session: Session) -> Str {
  voyage = session.voyage()
  if session.is_fall_held { return "Fall held; sail to let go. " }
  if session.is_falling() { return "Falling. " }
  if session.has_bumped { return "The vessel does not fit that way. " }
  if voyage.is_berthed(voyage.helm) { "Berthed; kindly change ship. " } else { "" }
}

fn describe_wreck(voyage: Voyage, from: Height) -> Text {
  "{name_of(voyage, voyage.helm)} fell {drop_in_meters(from - voyage.ship().height)}, "
    + "and is rated for {in_meters(rated_drop)}. Kindly undo."
}

fn describe_offer(voyage: Voyage, partner: Size) -> Text {
  (ship, other) = (name_of(voyage, voyage.helm), name_of(voyage, partner))
  (ship_from, other_from) = (voyage.ship().height, voyage.bodies[partner].height)
  match voyage.offer(partner) {
    :meeting(ship_to, other_to) => "Meet at {in_meters(ship_to)}: "
      + "{ship} {journey(ship_from, ship_to)}, {other} {journey(other_from, other_to)}."
    :refused(:out_of_view) => "{other} is not in clear view."
    :refused(:already_level) => "{ship} and {other} are level."
    :refused(:ship_blocked) =>
      "{ship} has no room to go {way(ship_from, other_from)} to meet {other}."
    :refused(:partner_blocked) =>
      "{other} has no room to come {way(other_from, ship_from)} to meet {ship}."
  }
}

fn way(from: Height, to: Height) -> Str {
  if to > from { "up" } else { "down" }
}

fn journey(from: Height, to: Height) -> Text { "{way(from, to)} {in_meters((to - from).abs())}" }
