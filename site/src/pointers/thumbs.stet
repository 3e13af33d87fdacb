// A browser makes no click of a tap that overlaps another touch. So if that other touch is on a
// Sail button, the click is made here, and every button and the drawing take it as usual.
import browser
import ./press { Contact, Press, WindowPoint }

data Finger { press: Press, is_on_sail: Bool, has_met_sail: Bool = false }

// The fingers that are down, by their ids.
var fingers = Map<Int, Finger>()

// Whether the last pointer to lift has had its click from here.
pub var has_clicked = false

pub fn land(contact: Contact) {
  if contact.device != :finger { return }
  @fingers[contact.pointer] = Finger {
    press: Press { start: contact.at },
    is_on_sail: contact.target?.closest(".sail") is not none,
  }

  if @fingers.any((_, finger) => finger.is_on_sail) {
    for _, edit finger in @fingers { finger.has_met_sail = true }
  }
}

pub fn follow(pointer: Int, point: WindowPoint) {
  if edit @fingers.get(pointer) is some(finger) { finger.press.move_to(point) }
}

// A Sail button has already given its order, when it was touched.
pub fn lift(contact: Contact) {
  @has_clicked = false
  finger = @fingers.swap_remove(contact.pointer) else return
  if finger.is_on_sail or not finger.has_met_sail or finger.press.has_strayed { return }
  @has_clicked = true
  click(contact.target else return, finger.press.start)
}

pub fn cancel(pointer: Int) { _ = @fingers.swap_remove(pointer) }

action click(target: browser.Element, at: WindowPoint) {
  overlap if running

  if target.closest(":disabled") is not none { return }
  event = MouseEvent("click", client_x: at.x, client_y: at.y, detail: 1, bubbles: true)
  _ = await target.dispatch_event(event)
}
