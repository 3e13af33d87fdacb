// Shows what a sluice would do before it's opened, and the water passing while it is.
import ../rules/body { Body }
import ../rules/height { Height, in_meters }
import ../rules/names { Vessel }
import ../rules/sluice { column_in_view }
import ../rules/terrain { eye_level }
import ../rules/voyage { Voyage }
import ./dimension { dimension }
import ./marks {
  Mark, Point, box, circle, column_width, label, left_edge, right_edge, shape, x_of, y_of,
}
import ./positions { half_width, place_of }
import ./shipyard { hull_of, rim_height, ship_height, trough }

pub fn proposal(voyage: Voyage, partner: Size) -> List<Mark> {
  (ship, other) = (voyage.ship(), voyage.bodies[partner])
  match voyage.offer(partner) {
    :meeting(ship_level, partner_level) => {
      // Each figure goes on the side that faces away from the other.
      side = if place_of(ship).x <= place_of(other).x { -1.0 } else { 1.0 }
      var marks = sight_line(voyage, other) + meeting_line(ship_level)
      marks += journey(voyage, voyage.helm, ship_level, side)
      marks + journey(voyage, partner, partner_level, -side)
    }
    :refused(:out_of_view) => sight_line(voyage, other) + objection("NO VIEW", other)
    :refused(:already_level) => sight_line(voyage, other) + objection("ALREADY LEVEL", other)
    :refused(:ship_blocked) => sight_line(voyage, other) + objection("NO ROOM", ship)
    :refused(:partner_blocked) => sight_line(voyage, other) + objection("NO ROOM", other)
  }
}

// The dashed line, with its height marked on the scale.
fn meeting_line(level: Height) -> List<Mark> {
  y = y_of(level)
  [
    shape("M{left_edge} {y}H{right_edge}", :dashed),
    shape(box(2.0, y - 14.0, left_edge, y + 14.0), :bold, fill: :paper),
    label(in_meters(level), 1.0 + left_edge / 2.0, y, size: 12.5, has_backing: false),
  ]
}

fn sight_line(voyage: Voyage, partner: Body) -> List<Mark> {
  ship = voyage.ship()
  nearest = ship.first.clamp(partner.first, partner.last)
  from = eye_at(ship.first, ship.height)
  to = eye_at(column_in_view(voyage.terrain, ship, partner) else nearest, partner.height)
  [
    shape("M{from.x} {from.y}L{to.x} {to.y}", :dotted),
    shape(circle(to.x, to.y, 4.0), none, fill: :ink),
  ]
}

fn eye_at(column: Int, height: Height) -> Point {
  Point { x: x_of(column) + column_width / 2.0, y: y_of(height + eye_level) }
}

// Where a body would end up, and how far that is.
fn journey(voyage: Voyage, index: Size, to: Height, preferred_side: F64) -> List<Mark> {
  body = voyage.bodies[index]
  (start, reach) = (place_of(body), half_width(body))
  has_room = left_edge < start.x + preferred_side * (reach + 100.0) < right_edge
  side = if has_room { preferred_side } else { -preferred_side }
  (x, y) = (start.x + side * (reach + 14.0), y_of(to))
  outline: Text = if body.kind == :ship { hull_of(Vessel.all[index]) } else { trough(reach) }
  dimension(x, start.y, y) + [
    shape(outline, :phantom, at: Point { x: start.x, y }),
    label(
      change_in_meters(body.height, to),
      x + side * 14.0,
      (start.y + y) / 2.0,
      size: 15.0,
      align: if side < 0.0 { :end } else { :start },
    ),
  ]
}

fn change_in_meters(from: Height, to: Height) -> Text {
  if to >= from { "+{in_meters(to - from)}" } else { "-{in_meters(from - to)}" }
}

// This stands over the body, and keeps within the grid.
fn objection(text: Str, body: Body) -> List<Mark> {
  at = place_of(body)
  lift = if body.kind == :ship { ship_height + 30.0 } else { rim_height + 27.0 }
  [label(text, at.x.clamp(left_edge + 66.0, right_edge - 66.0), max(at.y - lift, 10.0))]
}

// A pipe between two gliding bodies, with water running down it.
pub fn open_pipe(ends: (Point, Point), level: Height, progress: F64) -> List<Mark> {
  (upper, lower) = if ends.0.y < ends.1.y { ends } else { (ends.1, ends.0) }
  var marks = meeting_line(level) + [shape("M{upper.x} {upper.y}L{lower.x} {lower.y}", :medium)]
  for drop in 0..7 {
    share = (F64(drop) / 7.0 + 1.5 * progress).floor_mod(1.0)
    (x, y) = (upper.x + (lower.x - upper.x) * share, upper.y + (lower.y - upper.y) * share)
    marks.push(shape(circle(x, y, 4.5), :medium, fill: :paper))
  }

  marks
}
