import json
import test_tabs { BrowserTab, css, wait }
import ./helpers/drafting { copy_sheet, enter_office, is_checked, point_at, saved_layout }
import ./helpers/keyboard { play, sail_right }
import ./helpers/opening { open_phone, open_sheet }
import ./helpers/reading { heading }
import ./rules/draft { Draft }
import ./rules/issued { short_design }
import ./rules/layout { blank, span }

with test_tabs

type Device = mouse | finger

fn open_with(device: Device) -> BrowserTab {
  if device == :mouse { open_sheet(1) } else { open_phone(height: 844) }
}

// Presses at a point of the window, whatever is there.
fn press_at(tab: BrowserTab, device: Device, x: F64, y: F64) {
  top = if tab.count(css("dialog")) > 0 { css("dialog") } else { css("html") }
  box = tab.bounding_box(top)
  if device == :mouse {
    tab.point_at(top, x - box.x, y - box.y)
    tab.pointer_down()
    tab.pointer_up()
  } else {
    tab.finger_down(top, x - box.x, y - box.y)
    tab.finger_up()
  }
}

fn press_twice(tab: BrowserTab, device: Device, button: Str) {
  if device == :mouse { return tab.double_click(button) }
  box = tab.bounding_box(button)
  tab.tap(button)
  wait(200ms)
  press_at(tab, device, box.x + box.width / 2.0 + 8.0, box.y + box.height / 2.0 - 8.0)
}

fn check_a_copy(tab: BrowserTab) {
  enter_office(tab)
  copy_sheet(tab, "1. General Arrangement")
  for button in ["Harbor", "Trial"] { tab.click(button) }
  play(tab, "space")
  sail_right(tab, 8)
  wait(1s)
}

test "a double click on To the office only leads there, and a later click draws" {
  set_time_limit(120s)
  device = each(Device.all)
  tab = open_with(device)
  check_a_copy(tab)
  press_twice(tab, device, "To the office")
  expect saved_layout(tab).harbor == span(12, 14, 5) and tab.is_enabled("Issue")
  wait(1s)
  point_at(tab, (5, 10))
  tab.pointer_down()
  tab.pointer_up()
  expect saved_layout(tab).harbor == span(5, 5, 10) and not is_checked(tab)
}

test "a double click on Drawing office leaves the draft blank" {
  tab = open_sheet(1)
  tab.click("All sheets")
  tab.double_click("Drawing office")
  expect heading(tab)[1] == "Drawing office"
  expect saved_layout(tab) == blank and tab.is_disabled("Undo")
}

fn open_on_a_draft(device: Device) -> BrowserTab {
  tab = open_with(device)
  tab.store(:local, "draft", json.encode(Draft { layout: short_design("").layout }))
  enter_office(tab)
  tab
}

// Goes from the office to where this button leads back to it.
fn leave_for(tab: BrowserTab, button: Str) {
  match button {
    "Drawing office" => tab.click("All sheets")
    "Close" => tab.click("How to play")
    else => tab.click("Trial")
  }

  if button == "To the office" { play(tab, "right") }
  wait(1s)
}

// All of the office but the pen, which follows a pointer.
fn outcome(tab: BrowserTab) -> (List<Text>, Text?, Bool) {
  lines = tab.screen().lines().filter(line => not line.starts_with("Pen at"))
  (lines.map(line => Text(line)), tab.stored(:local, "draft"), tab.is_focused(css("#grid")))
}

test "two or three presses on any button that uncovers the office do just what one does" {
  set_time_limit(120s)
  device = each(Device.all)
  button = each("To the office", "Back to the office", "Drawing office", "Close")
  tab = open_on_a_draft(device)
  var outcomes = List<(List<Text>, Text?, Bool)>()
  for (presses, share) in [(1, 0.5), (2, 0.15), (2, 0.85), (3, 0.5)] {
    leave_for(tab, button)
    tab.hover(button)
    box = tab.bounding_box(button)
    for _ in 0..presses {
      press_at(tab, device, box.x + share * box.width, box.y + box.height / 2.0)
      wait(300ms)
    }

    outcomes.push(outcome(tab))
    expect heading(tab)[1] == "Drawing office" and outcome(tab) == outcomes[0]
  }
}

test "a press somewhere else, or a drag, draws at once" {
  device = each(Device.all)
  tab = open_on_a_draft(device)
  leave_for(tab, "To the office")
  box = tab.bounding_box("To the office")
  (x, y) = (box.x + box.width / 2.0, box.y + box.height / 2.0)
  press_at(tab, device, x, y)
  if each(true, false) {
    for (rock, shift) in [(1, 70.0), (2, 140.0)] {
      press_at(tab, device, x - shift, y)
      expect saved_layout(tab).ground.join("").bytes.count(mark => mark == '#') == rock
    }
  } else {
    drag_from(tab, device, x, y)
    expect saved_layout(tab).ground.any(line => line.contains("##"))
  }
}

fn drag_from(tab: BrowserTab, device: Device, x: F64, y: F64) {
  page = tab.bounding_box(css("html"))
  if device == :mouse {
    tab.pointer_down()
    tab.point_at(css("html"), x - page.x - 70.0, y - page.y)
    tab.pointer_up()
  } else {
    tab.finger_down(css("html"), x - page.x, y - page.y)
    tab.finger_move(css("html"), x - page.x - 70.0, y - page.y)
    tab.finger_up()
  }
}
