// What can be pointed at on the drawing. A ship's hull takes its helm, so anything that would trade
// also has a valve wheel, which opens a sluice to it.
import ../drawing/fleet { half_width, spread_out }
import ../drawing/marks { Mark, Point, circle, shape }
import ./aim { willing_partners }
import ./session { Session }

pub type Handle = hull(ship: Size) | sluice(partner: Size)

pub fn handle_at(session: Session, point: Point) -> Handle? {
  for (partner, at) in valves(session) {
    if (point.x - at.x).hypot(point.y - at.y) < 22.0 { return :sluice(partner) }
  }

  for index, body in session.voyage().bodies {
    at = shown_place(session, index)
    if (point.x - at.x).abs() > half_width(body) { continue }
    if body.kind == :basin and -20.0 < point.y - at.y < 32.0 { return :sluice(index) }
    is_other_ship = body.kind == :ship and index != session.voyage().helm
    if is_other_ship and -45.0 < point.y - at.y < 4.0 { return :hull(index) }
  }

  none
}

pub fn valve_marks(session: Session) -> List<Mark> {
  wheel = circle(0.0, 0.0, 11.0) + circle(0.0, 0.0, 3.0) + "M0 3v8M0 -3v-8M3 0h8M-3 0h-8"
  valves(session).map(((partner, at)) => {
    shape(wheel, if session.partner() == partner { :bold } else { :thin }, fill: :paper, at: at)
  })
}

fn valves(session: Session) -> List<(Size, Point)> {
  if session.partner() is none { return [] }
  willing_partners(session.voyage()).map(partner => {
    at = shown_place(session, partner)
    lift = if session.voyage().bodies[partner].kind == :ship { 62.0 } else { 22.0 }
    (partner, Point { ..at, y: at.y - lift })
  })
}

fn shown_place(session: Session, index: Size) -> Point {
  (places, ship_count) = (session.places(), session.voyage().ship_count())
  if index < ship_count { spread_out(places[..ship_count], index) } else { places[index] }
}
