import test_tabs { css, open_tab, wait }
import ./helpers/drafting {
  copy_sheet, draw, draw_by_keyboard, enter_office, open_draft, open_office, saved_layout,
}
import ./helpers/keyboard { across, play, press_by_keyboard, press_quickly }
import ./helpers/opening { choose_sheet, open_phone, open_sheet }
import ./helpers/pressing { drag, lift_off, move_to, on_cell, put_down }
import ./helpers/reading { heights, is_inked, readout, revision_count, stamp_text }
import ./rules/layout { blank, cell, span }
import ./rules/stroke { first_layout }

with test_tabs

test "a drag is previewed, drawn when it ends, and undone as one change" {
  tab = open_office()
  move_to(tab, on_cell(tab, (3, 2)), :mouse)
  expect readout(tab) == "Pen at column 3, 2 m." and tab.is_disabled("Undo")
  tab.pointer_down()
  for corner in [(9, 9), (6, 0)] { move_to(tab, on_cell(tab, corner), :mouse) }
  wait(200ms)
  expect readout(tab) == "Rock from (3, 0) to (6, 2). Pen at column 6, 0 m."
  expect is_inked(tab, 2.1, 3.0) and saved_layout(tab) == blank

  tab.pointer_up()
  expect saved_layout(tab).ground[2..4] == ["..####..........", "................"]
  tab.click("Undo")
  wait(200ms)
  expect not is_inked(tab, 2.1, 3.0) and saved_layout(tab) == blank and tab.is_disabled("Undo")
}

test "a drag may end off the grid, but not begin there" {
  tab = open_office()
  draw(tab, "Bridge", (0, 0), (2, 0))
  expect saved_layout(tab) == blank
  draw(tab, "Bridge", (2, 0), (0, -1))
  expect saved_layout(tab).ground[0] == "==.............."
}

test "an edit that leaves no room, or passes a limit, is refused with the reason" {
  set_time_limit(120s)
  tab = open_draft(first_layout())
  draw(tab, "Rock", (3, 1), (5, 1))
  expect readout(tab).starts_with("Edit refused. Patience would have no room.")
  draw(tab, "Basin", (7, 3), (10, 3))
  expect readout(tab).starts_with("Edit refused. Basin B would have no room.")
  expect saved_layout(tab) == first_layout() and tab.is_disabled("Undo")

  for (tool, more, limit) in [("Ship", 3, "4 ships"), ("Basin", 5, "6 basins")] {
    for column in 1..=more { draw(tab, tool, (column, 12), (column, 12)) }
    expect readout(tab).starts_with("Pen at")
    draw(tab, tool, (9, 14), (9, 14))
    expect readout(tab).starts_with("Edit refused. A sheet has {limit} at most.")
  }

  expect (saved_layout(tab).ships.size, saved_layout(tab).basins.size) == (4, 6)
}

test "copying and clearing can be undone, and the draft outlasts a reload" {
  tab = open_draft(first_layout())
  copy_sheet(tab, "4. Gravel")
  tab.click("Clear")
  expect saved_layout(tab) == blank
  tab.click("Undo")
  expect saved_layout(tab).ships == [cell(7, 0), cell(4, 0)]
  tab.click("Undo")
  tab.reload()
  wait(200ms)
  expect saved_layout(tab) == first_layout() and is_inked(tab, 3.5, 1.55)
}

test "two tabs draw on the one draft, and either can undo each change" {
  (one, other) = (open_office(), open_tab("/"))
  draw(one, "Ship", (1, 0), (1, 0))
  draw(other, "Ship", (2, 0), (2, 0))
  expect saved_layout(one).ships == [cell(1, 0), cell(2, 0)]
  one.click("Undo")
  expect saved_layout(one).ships == [cell(1, 0)]
}

test "a saved draft that couldn't have been drawn gives way to a blank one" {
  tab = open_draft(first_layout())
  text = tab.stored(:local, "draft") else ""
  tab.store(:local, "draft", text.replace(`"column":4`, each(`"column":9`, `"column":17`)))
  tab.reload()
  draw(tab, "Ship", (1, 0), (1, 0))
  expect saved_layout(tab) == Layout { ..blank, ships: [cell(1, 0)] }
}

test "entering the office leaves the sheet, with its fall held and its keys idle" {
  tab = open_sheet(7)
  play(tab, "right right right")
  enter_office(tab)
  play(tab, "right f z r")
  wait(10s)
  choose_sheet(tab, "7. Controlled Descent")
  expect heights(tab) == ["11 m"] and revision_count(tab) == 0
}

test "entering the office ends a demonstration" {
  tab = open_sheet(1)
  tab.click("Ask the engineer to demonstrate")
  enter_office(tab)
  expect tab.texts(css("nav h2 > *")) == ["Draft", "Drawing office"]
  choose_sheet(tab, "1. General Arrangement")
  wait(5s)
  expect heights(tab) == ["0 m"]
}

test "the keyboard alone draws, cancels a drag and undoes" {
  tab = open_sheet(1)
  draw_by_keyboard(tab)
  layout = saved_layout(tab)
  expect layout.basins == [span(1, 4, 5)] and layout.ships == [cell(2, 5)]
  expect layout.harbor == span(6, 7, 3) and layout.ground.count(it => it == "....####........") == 3

  press_quickly(tab, "6 space down")
  expect readout(tab) == "Erase from (7, 2) to (7, 3). Pen at column 7, 2 m."
  tab.press("escape")
  expect readout(tab) == "Pen at column 7, 2 m." and saved_layout(tab) == layout
  tab.press("z")
  expect saved_layout(tab) == Layout { ..layout, harbor: none }
}

test "a Space that's held down places one ship" {
  tab = open_office()
  tab.press("3")
  tab.key_down("space")
  tab.key_repeat("space")
  tab.key_up("space")
  expect saved_layout(tab).ships == [cell(1, 0)]
}

test "typing works neither the pen nor a ship, and outlasts a reload" {
  tab = open_office()
  draw(tab, "Ship", (1, 0), (1, 0))
  for field in ["Title", "Note 2"] {
    tab.focus(field)
    press_quickly(tab, "f i z z space 1 space c r w left e")
  }

  expect tab.attribute("Ship", "aria-pressed") == "true"
  choose_sheet(tab, "1. General Arrangement")
  expect heights(tab) == ["0 m"] and tab.is_disabled("Undo")
  enter_office(tab)
  tab.reload()
  expect ["Title", "Note 1", "Note 2"].map(it => tab.value(it))
    == ["fizz 1 crew", "", "fizz 1 crew"]
  expect saved_layout(tab).ships == [cell(1, 0)]
}

test "words that pass their limit are refused whole, with the reason" {
  tab = open_office()
  for (field, noun, limit) in [("Title", "title", 30), ("Note 3", "note", 120)] {
    tab.type(field, "🚢".repeat(limit))
    expect not tab.has_text(css("aside"), "at most")
    for _ in 0..2 { tab.press_in(field, "x") }
    expect tab.value(field) == "🚢".repeat(limit)
    expect tab.is_visible("A {noun} has {limit} characters at most.")
  }
}

test "a second finger doesn't disturb a drag, and a touch that's canceled draws nothing" {
  tab = open_phone()
  enter_office(tab)
  drag(tab, on_cell(tab, (5, 5)), on_cell(tab, (9, 9)), :finger(1))
  tab.cancel_touch()
  drag(tab, on_cell(tab, (1, 0)), on_cell(tab, (3, 0)), :finger(1))
  drag(tab, on_cell(tab, (12, 12)), on_cell(tab, (14, 14)), :finger(2))
  for finger in [2, 1] { lift_off(tab, :finger(finger)) }
  expect saved_layout(tab).ground.filter(line => line.has('#')) == ["###............."]
}

test "Ctrl+Z undoes an edit from a button, but not from a field" {
  tab = open_office()
  draw(tab, "Rock", (5, 5), (5, 5))
  tab.press_in("Title", "ctrl+z")
  expect saved_layout(tab).ground[5] == "....#..........."
  tab.press_in("Rock", "ctrl+z")
  expect saved_layout(tab) == blank
}

test "the keys stop the pen at the edges of the grid" {
  tab = open_sheet(1)
  for button in ["All sheets", "Drawing office"] { press_by_keyboard(tab, button) }
  press_quickly(tab, "left down")
  expect readout(tab) == "Pen at column 1, 0 m."
  for key in ["right", "up"] {
    for _ in 0..20 { tab.press(key) }
  }

  expect readout(tab) == "Pen at column 16, 17 m."
}

test "a finished sheet that's left for the office is found at its start" {
  tab = open_sheet(1)
  play(tab, "space {across}")
  enter_office(tab)
  choose_sheet(tab, "1. General Arrangement")
  expect heights(tab) == ["0 m"] and stamp_text(tab) == []
  play(tab, "z")
  expect stamp_text(tab)[0] == "Approved"
}

test "a drag that's left behind for a trial doesn't keep the pen from another pointer" {
  tab = open_phone()
  enter_office(tab)
  tab.click("Copy sheet")
  put_down(tab, on_cell(tab, (1, 12)), :finger(1))
  press_by_keyboard(tab, "Trial")
  lift_off(tab, :finger(1))
  press_by_keyboard(tab, "Back to the office")
  draw(tab, "Rock", (3, 12), (3, 12))
  expect saved_layout(tab).ground[12] == "..#............."
}

test "random use doesn't break the office" {
  set_time_limit(120s)
  open_draft(first_layout()).run_random_steps(60)
}
