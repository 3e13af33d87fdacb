import test_tabs { css, wait }
import ./helpers { heights, is_inked, open_sheet, play }

with test_tabs

test "the canvas is painted blue" {
  tab = open_sheet(1)
  wait(100ms)
  color = tab.color_at(css("canvas"), 5.0, 5.0)
  expect (color.r, color.g, color.b) == (18, 64, 138)
}

test "an arrow key sails the ship and its marker, and Z takes that back" {
  tab = open_sheet(1)
  expect tab.is_disabled("Undo")
  play(tab, "right")
  expect is_inked(tab, 4.5, 1.55) and not is_inked(tab, 3.5, 1.55)
  play(tab, "z")
  expect is_inked(tab, 3.5, 1.55) and tab.is_disabled("Undo")
}

test "a sail button goes one length, whether it's clicked or entered" {
  tab = open_sheet(1)
  tab.click("Sail left")
  wait(1s)
  expect is_inked(tab, 2.5, 1.55)
  tab.press_in("Sail left", "enter")
  wait(1s)
  expect is_inked(tab, 1.5, 1.55)
}

test "a restart can be undone" {
  tab = open_sheet(1)
  play(tab, "right right r")
  expect is_inked(tab, 3.5, 1.55) and tab.is_disabled("Restart")
  play(tab, "z")
  expect is_inked(tab, 5.5, 1.55)
}

test "the helm passes by key or by button, and only to a ship" {
  tab = open_sheet(9)
  at_helm = css(".convoy [aria-pressed=true] b")
  expect heights(tab) == ["14 m", "0 m", "14 m"]
  play(tab, "3 c")
  expect tab.texts(at_helm) == ["1 Patience"]
  tab.click("Aggregate")
  play(tab, "4")
  expect tab.texts(at_helm) == ["2 Aggregate"]
}

test "the page fits a phone" {
  tab = open_sheet(12)
  tab.resize(360, 740)
  expect not tab.overflows_horizontally(css("html")) and tab.is_disabled("Next sheet")
}
