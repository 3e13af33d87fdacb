import test_tabs { css, wait }
import ./helpers/keyboard { play }
import ./helpers/opening { open_sheet }
import ./helpers/reading { heights, is_inked, sluices }

with test_tabs

test "whatever is playing out, Space presses no button until there's a stamp" {
  set_time_limit(120s)
  tab = open_sheet(7)

  // This sails, falls, glides, finishes, restarts and goes back to the finish.
  var stamps = 0
  for key in ("right ".repeat(12) + "r z").split(' ') {
    tab.focus("Mute")
    tab.press(key)
    tab.press("space")
    expect tab.is_visible("Mute") and tab.count(css(".stamp")) == 0
    wait(1500ms)
    stamps += tab.count(css(".stamp"))
  }

  expect stamps == 2
}

test "Space presses a dialog's focused button, and opens no sluice" {
  tab = open_sheet(1)
  tab.click(each("How to play", "All sheets"))
  expect tab.is_focused("Close")
  play(tab, "space")
  expect tab.count(css("dialog")) == 0 and heights(tab) == ["0 m"]
  play(tab, "space")
  expect tab.count(css("dialog")) == 0 and heights(tab) == ["5 m"]
}

test "Ctrl+Z undoes a move" {
  tab = open_sheet(1)
  play(tab, "space")
  expect heights(tab) == ["5 m"] and sluices(tab) == "1"
  play(tab, "ctrl+z")
  expect heights(tab) == ["0 m"] and sluices(tab) == "0"
}

test "a press of Space as the convoy arrives doesn't turn the sheet" {
  tab = open_sheet(1)
  tab.focus("Next sheet")
  play(tab, "space right right right right right right right")
  tab.press("right")
  play(tab, "space")
  expect tab.is_visible("General Arrangement") and tab.is_visible("Approved")
}

test "an arrow key sails the ship and its marker, and Z takes that back" {
  tab = open_sheet(1)
  expect tab.is_disabled("Undo")
  play(tab, "right")
  expect is_inked(tab, 4.5, 1.55) and not is_inked(tab, 3.5, 1.55)
  play(tab, "z")
  expect is_inked(tab, 3.5, 1.55) and tab.is_disabled("Undo")
}

test "Space opens the sluice, and doesn't press the button that was clicked last" {
  tab = open_sheet(2)
  play(tab, "space")
  expect heights(tab) == ["4 m"] and tab.is_visible("Order of Works")
}

test "a held key sails on until it's let go" {
  tab = open_sheet(9)
  tab.press("2")
  tab.key_down("left")
  wait(550ms)
  tab.key_up("left")
  wait(2s)
  expect is_inked(tab, 6.5, 1.55)
}
