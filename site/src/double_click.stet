// A button that leads to the office, or closes a dialog over it, goes at the first click of a
// double click. The second would land on whatever took its place, so that one counts for nothing.
import browser
import ./game
import ./press { Press }

// A press repeats the last if it comes this soon and this near. A browser has its own count, but
// doesn't give that for a tap until the tap has drawn.
const milliseconds_between = 500.0
const finger_reach = 30.0
const mouse_reach = 8.0

data Lift { target: browser.Element, press: Press, time: F64 }

var last_lift: Lift? = none

// The latest press, if it repeats the one before.
var repeat: Press? = none

// Whether the latest press repeats one on something that has since gone from over the office.
pub fn is_left_over() -> Bool {
  game.is_in_office and @repeat?.has_strayed == false and @last_lift?.target.is_connected == false
}

pub fn note_press(event: PointerEvent) {
  last = @last_lift else return
  reach = if event.touch or event.pen { finger_reach } else { mouse_reach }
  is_near = last.press.distance_to(event.client_x, event.client_y) <= reach
  is_soon = event.time_stamp - last.time <= milliseconds_between
  @repeat = if is_near and is_soon { Press { x: event.client_x, y: event.client_y } } else { none }
}

// A third click is left over from the same button as the second.
pub fn note_lift(event: PointerEvent) {
  target = if is_left_over() { @last_lift?.target } else { target_of(event) }
  press = Press { x: event.client_x, y: event.client_y }
  @last_lift = target.map(it => Lift { target: it, press, time: event.time_stamp })
}

// A button may change what's in it without going.
fn target_of(event: PointerEvent) -> browser.Element? {
  target = try browser.event_of(event.handle)?.target_element
  target.closest("button") else target
}

task listen {
  document.on_pointermove(event => {
    if edit @repeat is some(press) { press.move_to(event.client_x, event.client_y) }
  })

  document.on_mousedown(event => {
    // The player may have set their double clicks to be slower.
    if event.detail > 1 { @repeat = Press { x: event.client_x, y: event.client_y } }

    // This keeps the focus where it is.
    if is_left_over() { event.prevent_default() }
  })

  // Stet drops such a click on a control too, but only for half a second. One with no count comes
  // from the keyboard or a screen reader.
  document.on_click(
    event => if event.detail > 0 and is_left_over() { event.stop_propagation() },
    capture: true,
  )
  await sleep(forever)
}
