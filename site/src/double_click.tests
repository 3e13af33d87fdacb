import test_tabs { BrowserTab, css, wait }
import ./drafting {
  copy_sheet, enter_office, heading, is_checked, open_phone, point_at, sail_right, saved_layout,
}
import ./helpers { open_sheet, play }
import ./rules/layout { blank, span }

with test_tabs

type Device = mouse | finger

fn open_with(device: Device) -> BrowserTab {
  if device == :mouse { open_sheet(1) } else { open_phone(height: 844) }
}

// Presses at a point of the window, whatever is there.
fn press_at(tab: BrowserTab, device: Device, x: F64, y: F64) {
  page = tab.bounding_box(css("html"))
  if device == :mouse {
    tab.point_at(css("html"), x - page.x, y - page.y)
    tab.pointer_down()
    tab.pointer_up()
  } else {
    tab.finger_down(css("html"), x - page.x, y - page.y)
    tab.finger_up()
  }
}

fn press_twice(tab: BrowserTab, device: Device, button: Str) {
  if device == :mouse { return tab.double_click(button) }
  box = tab.bounding_box(button)
  tab.tap(button)
  wait(200ms)
  press_at(tab, device, box.x + box.width / 2.0 + 8.0, box.y + box.height / 2.0 - 8.0)
}

fn check_a_copy(tab: BrowserTab) {
  enter_office(tab)
  copy_sheet(tab, "1. General Arrangement")
  for button in ["Harbor", "Trial"] { tab.click(button) }
  play(tab, "space")
  sail_right(tab, 8)
  wait(1s)
}

test "a double click on To the office only leads there, and a later click draws" {
  set_time_limit(120s)
  device = each(Device.all)
  tab = open_with(device)
  check_a_copy(tab)
  press_twice(tab, device, "To the office")
  expect saved_layout(tab).harbor == span(12, 14, 5) and tab.is_enabled("Issue")
  wait(1s)
  point_at(tab, (5, 10))
  tab.pointer_down()
  tab.pointer_up()
  expect saved_layout(tab).harbor == span(5, 5, 10) and not is_checked(tab)
}

test "a double click on Drawing office leaves the draft blank" {
  tab = open_sheet(1)
  tab.click("All sheets")
  tab.double_click("Drawing office")
  expect heading(tab)[1] == "Drawing office"
  expect saved_layout(tab) == blank and tab.is_disabled("Undo")
}
