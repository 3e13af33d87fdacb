// Follows every pointer on the page, for the two corrections to a browser's clicks. thumbs.stet
// adds those that it leaves out, and double_click.stet drops those that are left over.
import browser
import ./double_click
import ./press { Contact, Device, WindowPoint }
import ./thumbs

// The page's main element. A double click is timed from its handlers, since only a handler's event
// is stamped by the page's clock, which a test controls.
pub view Main(children: view(), ...main) {
  <main
    on.pointerdown={double_click.land(handled_contact(event) else return, event.time_stamp)}
    on.pointerup={double_click.lift(handled_contact(event) else return, event.time_stamp)}
    ...
  >
    children()
  </main>
}

task listen {
  document.on_pointerdown(event => thumbs.land(contact_of(event)))
  document.on_pointermove(event => {
    thumbs.follow(event.pointer_id, point_of(event))
    double_click.follow(point_of(event))
  })

  // This has to come before the office's grid hears the pointer lift.
  document.on_pointerup(event => double_click.cancel_any_drag(event.pointer_id), capture: true)
  document.on_pointerup(event => thumbs.lift(contact_of(event)))
  document.on_pointercancel(event => thumbs.cancel(event.pointer_id))
  document.on_mousedown(event => {
    if event.detail > 1 { double_click.count_as_repeat(point_of(event)) }

    // This keeps the focus where it is.
    if double_click.is_left_over() { event.prevent_default() }
  })

  document.on_click(event => if is_unwanted(event) { event.stop_propagation() }, capture: true)
  await sleep(forever)
}

fn is_unwanted(click: browser.PointerEvent) -> Bool {
  // A click with no count comes from the keyboard or a screen reader.
  if click.detail <= 0 { return false }

  // One tap gives one order, even in a browser that does make a click of a second thumb's.
  if click.is_trusted and thumbs.has_clicked { return true }

  // Stet drops such a click on a control too, but only for half a second.
  double_click.is_left_over()
}

fn point_of(event: browser.MouseEvent) -> WindowPoint {
  WindowPoint { x: event.client_x, y: event.client_y }
}

fn contact_of(event: browser.PointerEvent) -> Contact {
  Contact {
    pointer: event.pointer_id,
    device: device_named(event.pointer_type),
    at: point_of(event),
    target: event.target_element,
  }
}

fn handled_contact(event: PointerEvent) -> Contact? {
  contact_of(try browser.event_of(event.handle)?.as<browser.PointerEvent>())
}

table device_named(pointer_type: Str) -> Device {
  "touch" => :finger
  "pen"   => :pen
  else    => :mouse
}
