import json
import test_tabs { BrowserTab, css, wait }
import ../helpers/drafting { copy_sheet, enter_office, is_checked, saved_layout }
import ../helpers/keyboard { play, sail_right }
import ../helpers/opening { open_phone, open_sheet }
import ../helpers/pressing { Pointer, drag, in_window, lift_off, on_cell, press_on }
import ../helpers/reading { header }
import ../rules/draft { Draft }
import ../rules/issued { short_design }
import ../rules/layout { blank, span }

with test_tabs

const pointers: List<Pointer> = [:mouse, :finger(1)]

fn open_with(pointer: Pointer) -> BrowserTab {
  if pointer == :mouse { open_sheet(1) } else { open_phone(height: 844) }
}

fn press_twice(tab: BrowserTab, pointer: Pointer, button: Str) {
  if pointer == :mouse { return tab.double_click(button) }
  box = tab.bounding_box(button)
  tab.tap(button)
  wait(200ms)
  press_on(
    tab,
    in_window(tab, box.x + box.width / 2.0 + 8.0, box.y + box.height / 2.0 - 8.0),
    pointer,
  )
}

fn check_a_copy(tab: BrowserTab) {
  enter_office(tab)
  copy_sheet(tab, "1. General Arrangement")
  for button in ["Harbor", "Trial"] { tab.click(button) }
  play(tab, "space")
  sail_right(tab, 8)
  wait(1s)
}

test "a double click on To the office only leads there, and a later click draws" {
  set_time_limit(120s)
  pointer = each(pointers)
  tab = open_with(pointer)
  check_a_copy(tab)
  press_twice(tab, pointer, "To the office")
  expect saved_layout(tab).harbor == span(12, 14, 5) and tab.is_enabled("Issue")
  wait(1s)
  press_on(tab, on_cell(tab, (5, 10)), :mouse)
  expect saved_layout(tab).harbor == span(5, 5, 10) and not is_checked(tab)
}

test "a double click on Drawing office leaves the draft blank" {
  tab = open_sheet(1)
  tab.click("All sheets")
  tab.double_click("Drawing office")
  expect header(tab)[1] == "Drawing office"
  expect saved_layout(tab) == blank and tab.is_disabled("Undo")
}

fn open_on_a_draft(pointer: Pointer) -> BrowserTab {
  tab = open_with(pointer)
  tab.store(:local, "draft", json.encode(Draft { layout: short_design("").layout }))
  enter_office(tab)
  tab
}

// Goes from the office to where this button leads back to it.
fn leave_for(tab: BrowserTab, button: Str) {
  match button {
    "Drawing office" => tab.click("All sheets")
    "Close" => tab.click("How to play")
    else => tab.click("Trial")
  }

  if button == "To the office" { play(tab, "right") }
  wait(1s)
}

// All of the office but the pen, which follows a pointer.
fn outcome(tab: BrowserTab) -> (List<Text>, Text?, Bool) {
  lines = tab.screen().lines().filter(line => not line.starts_with("Pen at"))
  (lines.map(line => Text(line)), tab.stored(:local, "draft"), tab.is_focused(css("#grid")))
}

test "two or three presses on any button that uncovers the office do just what one does" {
  set_time_limit(120s)
  pointer = each(pointers)
  button = each("To the office", "Back to the office", "Drawing office", "Close")
  tab = open_on_a_draft(pointer)
  var outcomes = List<(List<Text>, Text?, Bool)>()
  for (presses, share) in [(1, 0.5), (2, 0.15), (2, 0.85), (3, 0.5)] {
    leave_for(tab, button)
    tab.hover(button)
    box = tab.bounding_box(button)
    for _ in 0..presses {
      press_on(tab, in_window(tab, box.x + share * box.width, box.y + box.height / 2.0), pointer)
      wait(300ms)
    }

    outcomes.push(outcome(tab))
    expect header(tab)[1] == "Drawing office" and outcome(tab) == outcomes[0]
  }
}

test "a press somewhere else, or a drag, draws at once" {
  pointer = each(pointers)
  tab = open_on_a_draft(pointer)
  leave_for(tab, "To the office")
  box = tab.bounding_box("To the office")
  (x, y) = (box.x + box.width / 2.0, box.y + box.height / 2.0)
  press_on(tab, in_window(tab, x, y), pointer)
  if each(true, false) {
    for (rock, shift) in [(1, 70.0), (2, 140.0)] {
      press_on(tab, in_window(tab, x - shift, y), pointer)
      expect saved_layout(tab).ground.join("").bytes.count(mark => mark == '#') == rock
    }
  } else {
    drag(tab, in_window(tab, x, y), in_window(tab, x - 70.0, y), pointer)
    lift_off(tab, pointer)
    expect saved_layout(tab).ground.any(line => line.contains("##"))
  }
}
