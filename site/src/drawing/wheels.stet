// The valve wheel over a ship or a basin, which is pointed at to open a sluice to it.
import ../rules/body { Body }
import ./marks { Mark, Point, circle, shape }
import ./shipyard { rim_height, ship_height }

pub const wheel_radius = 11.0

// How far a wheel's middle is above a keel or a basin's floor. A ship's stands clear of its funnel.
const over_ship = ship_height + 7.0 + wheel_radius
const over_basin = rim_height + 9.0

// The middle of the wheel of a body that's drawn at this point.
pub fn wheel_of(body: Body, at: Point) -> Point {
  lift = if body.kind == :ship { over_ship } else { over_basin }
  Point { ..at, y: max(at.y - lift, wheel_radius + 1.0) }
}

const outline =
  circle(0.0, 0.0, wheel_radius) + circle(0.0, 0.0, 3.0) + "M0 3v8M0 -3v-8M3 0h8M-3 0h-8"

pub fn wheel(at: Point, is_aimed_at: Bool) -> Mark {
  shape(outline, if is_aimed_at { :bold } else { :thin }, fill: :paper, at: at)
}
