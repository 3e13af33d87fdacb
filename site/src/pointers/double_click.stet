// A button that leads to the office, or closes a dialog over it, goes at the first click of a
// double click. The second would land on whatever took its place, so that one counts for nothing.
import browser
import ../game
import ../office
import ./press { Contact, Press, WindowPoint }

// A press repeats the last if it comes this soon and this near. A browser has its own count, but
// doesn't give that for a tap until the tap has drawn.
const milliseconds_between = 500.0
const finger_reach = 30.0
const mouse_reach = 8.0

data Lift { target: browser.Element, at: WindowPoint, time: F64 }

var last_lift: Lift? = none

// The latest press, if it repeats the one before.
var repeat: Press? = none

// Whether the latest press repeats one on something that has since gone from over the office.
pub fn is_left_over() -> Bool {
  press = @repeat else return false
  last = @last_lift else return false
  has_target_gone = not last.target.is_connected
  game.is_in_office and has_target_gone and not press.has_strayed
}

pub fn land(contact: Contact, time: F64) {
  last = @last_lift else return
  reach = if contact.device == :mouse { mouse_reach } else { finger_reach }
  is_near = last.at.distance_to(contact.at) <= reach
  is_soon = time - last.time <= milliseconds_between
  @repeat = if is_near and is_soon { Press { start: contact.at } } else { none }
}

// The browser's own count is heeded too, since the player may have set their double clicks slower.
pub fn count_as_repeat(point: WindowPoint) { @repeat = Press { start: point } }

pub fn follow(point: WindowPoint) {
  if edit @repeat is some(press) { press.move_to(point) }
}

// A press that's left over has begun a drag if it landed on the grid, since it might yet have
// strayed.
pub fn cancel_any_drag(pointer: Int) {
  if is_left_over() { office.cancel_drag_by(pointer) }
}

// A third click is left over from the same button as the second.
pub fn lift(contact: Contact, time: F64) {
  target = if is_left_over() { @last_lift?.target } else { target_of(contact) }
  @last_lift = target.map(it => Lift { target: it, at: contact.at, time })
}

// A button may change what's in it without going.
fn target_of(contact: Contact) -> browser.Element? {
  target = try contact.target
  target.closest("button") else target
}
