// What can be pointed at on the drawing. A ship's hull takes its helm, so anything that would trade
// also has a valve wheel, which opens a sluice to it.
import ../drawing/marks { Mark, Point }
import ../drawing/positions { back_to_front, half_width, spread_out }
import ../drawing/shipyard { deck_height, hull_reach, ship_height, ship_length }
import ../drawing/wheels { wheel, wheel_of, wheel_radius }
import ./aim { willing_partners }
import ./session { Session }

pub type Handle = hull(ship: Size) | sluice(partner: Size)

// Wheels are painted over ships, and ships over basins, so they're tried in that order.
pub fn handle_at(session: Session, point: Point) -> Handle? {
  if valve_within(session, point, wheel_radius) is some(partner) { return :sluice(partner) }
  if ship_near(session, point) is some(ship) {
    return if ship == session.voyage().helm { none } else { :hull(ship) }
  }

  if valve_within(session, point, 2.0 * wheel_radius) is some(partner) { return :sluice(partner) }
  :sluice(try basin_near(session, point))
}

// The wheel whose rim is nearest, or the frontmost of those that the point is on.
fn valve_within(session: Session, point: Point, reach: F64) -> Size? {
  distances =
    valves(session).map(((partner, at)) => (partner, (point.x - at.x).hypot(point.y - at.y)))
  in_reach = distances.reversed().filter(((_, distance)) => distance < reach)
  (try in_reach.min_by(((_, distance)) => max(distance, wheel_radius))).0
}

// The ship whose hull is nearest, or the frontmost of those that the point is on.
fn ship_near(session: Session, point: Point) -> Size? {
  var gaps = List<(Size, F64)>()
  for ship in reverse back_to_front(session.voyage()) {
    keel = shown_place(session, ship)
    (across, up) = ((point.x - keel.x).abs(), keel.y - point.y)

    // A point that's just under the keel, or just over the funnel, still counts.
    if across > ship_length / 2.0 or not (-4.0 < up < ship_height + 1.0) { continue }
    gaps.push((ship, max(across - hull_reach, 0.0).hypot(up - up.clamp(0.0, deck_height))))
  }

  (try gaps.min_by(((_, gap)) => gap)).0
}

fn basin_near(session: Session, point: Point) -> Size? {
  for index, body in session.voyage().bodies {
    at = shown_place(session, index)
    is_near = (point.x - at.x).abs() <= half_width(body) and -20.0 < point.y - at.y < 32.0
    if body.kind == :basin and is_near { return index }
  }

  none
}

pub fn valve_marks(session: Session) -> List<Mark> {
  valves(session).map(((partner, at)) => wheel(at, session.partner() == partner))
}

fn valves(session: Session) -> List<(Size, Point)> {
  if session.partner() is none { return [] }
  willing_partners(session.voyage()).map(partner => {
    (partner, wheel_of(session.voyage().bodies[partner], shown_place(session, partner)))
  })
}

fn shown_place(session: Session, index: Size) -> Point {
  (places, ship_count) = (session.places(), session.voyage().ship_count())
  if index < ship_count { spread_out(places[..ship_count], index) } else { places[index] }
}
