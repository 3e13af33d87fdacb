// What's known of a finger, a pen or the mouse as it lands, moves and lifts.
import browser

// A press that goes further than this many pixels is a drag or a swipe.
const tap_reach = 15.0

// This is in pixels of the window, unlike a point of the paper.
pub data WindowPoint { x: F64, y: F64 }

pub fn WindowPoint.distance_to(self, other: WindowPoint) -> F64 {
  (other.x - @x).hypot(other.y - @y)
}

pub type Device = mouse | finger | pen

// A pointer at the moment that it lands or lifts.
pub data Contact { pointer: Int, device: Device, at: WindowPoint, target: browser.Element? }

// Where a pointer landed, and whether that has turned out to be no click or tap.
pub data Press { start: WindowPoint, has_strayed: Bool = false }

pub fn Press.move_to(edit self, point: WindowPoint) {
  if @start.distance_to(point) > tap_reach { @has_strayed = true }
}
