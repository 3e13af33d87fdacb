// One press of a finger or a mouse button, at a point of the window.

// A press that goes further than this many pixels is a drag or a swipe.
const tap_reach = 15.0

pub data Press { x: F64, y: F64, has_strayed: Bool = false }

pub fn Press.distance_to(self, x: F64, y: F64) -> F64 { (x - @x).hypot(y - @y) }

pub fn Press.move_to(edit self, x: F64, y: F64) {
  if @distance_to(x, y) > tap_reach { @has_strayed = true }
}
