// A browser makes no click of a tap that overlaps another touch. So if that other touch is on a
// Sail button, the click is made here, and every button and the drawing take it as usual.
import browser
import ./press { Press }

data Finger { press: Press, is_on_sail: Bool, has_met_sail: Bool = false }

// The fingers that are down, by their ids.
var fingers = Map<Int, Finger>()

// Whether the last pointer to lift has had its click from here.
var has_clicked = false

task listen {
  document.on_pointerdown(event => land(event))
  document.on_pointermove(event => follow(event))
  document.on_pointerup(event => lift(event))
  document.on_pointercancel(event => _ = @fingers.swap_remove(event.pointer_id))
  document.on_click(event => refuse_second_click(event), capture: true)
  await sleep(forever)
}

fn land(event: browser.PointerEvent) {
  if event.pointer_type != "touch" { return }
  @fingers[event.pointer_id] = Finger {
    press: Press { x: event.client_x, y: event.client_y },
    is_on_sail: event.target_element?.closest(".sail") is not none,
  }

  if @fingers.any((_, finger) => finger.is_on_sail) {
    for _, edit finger in @fingers { finger.has_met_sail = true }
  }
}

fn follow(event: browser.PointerEvent) {
  if edit @fingers.get(event.pointer_id) is some(finger) {
    finger.press.move_to(event.client_x, event.client_y)
  }
}

// A Sail button has already given its order, when it was touched.
fn lift(event: browser.PointerEvent) {
  @has_clicked = false
  finger = @fingers.swap_remove(event.pointer_id) else return
  if finger.is_on_sail or not finger.has_met_sail or finger.press.has_strayed { return }
  @has_clicked = true
  click(event.target_element else return, finger.press)
}

action click(target: browser.Element, press: Press) {
  overlap if running

  if target.closest(":disabled") is not none { return }
  event = MouseEvent("click", client_x: press.x, client_y: press.y, detail: 1, bubbles: true)
  _ = await target.dispatch_event(event)
}

// One tap gives one order, even in a browser that does make a click of it.
fn refuse_second_click(event: browser.PointerEvent) {
  if @has_clicked and event.is_trusted and event.detail > 0 { event.stop_propagation() }
}
