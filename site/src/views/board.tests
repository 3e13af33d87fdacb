import test_tabs { BrowserTab, css, open_blank_tab, wait }
import ../helpers/keyboard { play }
import ../helpers/opening { load_page, open_sheet }
import ../helpers/pressing { move_to, on_drawing, press_on }
import ../helpers/reading { heights, is_inked, readout, sluices }

with test_tabs

test "pointing at a basin previews its sluice for as long as the pointer stays" {
  tab = open_sheet(2)
  move_to(tab, on_drawing(tab, 8.5, 16.0), :mouse)
  expect readout(tab) == "Meet at 8 m: Patience up 8 m, Basin B down 8 m."
  move_to(tab, on_drawing(tab, 1.0, 12.0), :mouse)
  expect readout(tab) == "Meet at 4 m: Patience up 4 m, Basin A down 4 m."
}

test "a click on a basin or a valve opens a sluice, and one on a hull takes the helm" {
  tab = open_sheet(4)
  press_on(tab, on_drawing(tab, 7.5, 16.0), :mouse)
  wait(1500ms)
  expect heights(tab) == ["8 m", "0 m"]
  press_on(tab, on_drawing(tab, 3.5, 0.3), :mouse)
  wait(1500ms)
  expect heights(tab) == ["8 m", "0 m"] and tab.attribute("Aggregate", "aria-pressed") == "true"
  press_on(tab, on_drawing(tab, 6.5, 9.7), :mouse)
  wait(1500ms)
  expect heights(tab) == ["4 m", "4 m"]
}

test "a basin that glides out from under the pointer gives up the aim" {
  tab = open_sheet(2)
  press_on(tab, on_drawing(tab, 4.5, 8.0), :mouse)
  move_to(tab, on_drawing(tab, 4.52, 8.0), :mouse)
  wait(2s)
  expect readout(tab) == "Meet at 10 m: Patience up 6 m, Basin B down 6 m."
}

test "a pointer that's left on empty paper counts for nothing, however it came to be there" {
  // Basin B is pointed at as a sluice, an undo or a restart starts to take it away.
  (keys, meters) = each(("up space", 16.0), ("up space z", 8.0), ("up space r", 8.0))
  tab = open_sheet(2)
  for key in keys.split(' ') {
    wait(1500ms)
    tab.press(key)
  }

  move_to(tab, on_drawing(tab, 8.5, meters), :mouse)
  expect tab.count(css(".over-handle")) == 1
  wait(1500ms)
  expect tab.count(css(".over-handle")) == 0
  with_pointer = readout(tab)
  tab.hover("How to play")
  expect readout(tab) == with_pointer
}

test "the keys can aim away from a resting pointer" {
  tab = open_sheet(2)
  move_to(tab, on_drawing(tab, 8.5, 16.0), :mouse)
  play(tab, "down space")
  expect heights(tab) == ["4 m"]
}

test "a finger's first tap shows the dashed line, and its second opens the sluice" {
  tab = open_blank_tab()
  tab.add_touch_screen()
  load_page(tab)
  tab.tap("Next sheet")
  for expected in ["0 m", "8 m"] {
    press_on(tab, on_drawing(tab, 8.5, 16.0), :finger(1))
    wait(1s)
    expect heights(tab) == [expected]
  }
}

test "the canvas has a pixel for each of the screen's, whatever the window's size" {
  tab = open_sheet(1)
  for (width, ratio) in [(1920, 1.0), (390, 2.0)] {
    tab.resize(width, 1000, pixel_ratio: ratio)
    wait(500ms)
    pixels = tab.attribute(css(".board canvas"), "width")?.to_float() else 0.0
    expect pixels.is_near(tab.bounding_box(css(".board canvas")).width * ratio, 2.0)
  }
}

test "the canvas is painted blue" {
  tab = open_sheet(1)
  wait(100ms)
  color = tab.color_at(css("canvas"), 5.0, 5.0)
  expect (color.r, color.g, color.b) == (18, 64, 138)
}

// The first dash of the meeting line is just inside the left edge.
fn has_dashed_line(tab: BrowserTab, meters: F64) -> Bool { is_inked(tab, 0.12, meters) }

test "the dashed line shows the meeting level beforehand, and the sluice keeps to it" {
  tab = open_sheet(2)
  wait(200ms)
  expect readout(tab) == "Meet at 4 m: Patience up 4 m, Basin A down 4 m."
  expect has_dashed_line(tab, 4.0) and not has_dashed_line(tab, 8.0)

  play(tab, "up")
  expect readout(tab) == "Meet at 8 m: Patience up 8 m, Basin B down 8 m."
  expect has_dashed_line(tab, 8.0) and not has_dashed_line(tab, 4.0)

  tab.click("Aim lower")
  tab.click("Open sluice")
  wait(2s)
  expect heights(tab) == ["4 m"]
  expect readout(tab) == "Meet at 10 m: Patience up 6 m, Basin B down 6 m."
  expect tab.texts(css(".title-block dd"))[1..] == ["1", "2", "3 m"]
}

test "a sluice that can't be opened says why, and does nothing" {
  tab = open_sheet(7)
  expect readout(tab) == "Basin A is not in clear view." and tab.is_disabled("Open sluice")
  play(tab, "space")
  expect heights(tab) == ["12 m"] and tab.is_disabled("Undo")
}

test "a player is told when the height has run out, and when a ship won't fit" {
  tab = open_sheet(2)
  play(tab, "up space")
  expect readout(tab) == "There is no longer enough height on this sheet. Kindly undo."
  play(tab, "z right right right right")
  expect readout(tab).starts_with("The vessel does not fit that way. Meet at 4 m")
  play(tab, "left")
  expect readout(tab).starts_with("Meet at 4 m")
}

test "a ship that's berthed ahead of its convoy is told to change ship" {
  tab = open_sheet(4)
  play(tab, "space right right right 2 right right right space right right right")
  play(tab, "1 down space right right right")
  expect heights(tab) == ["6 m", "6 m"] and sluices(tab) == "3"
  expect readout(tab) == "Berthed; kindly change ship. Basin A is not in clear view."
}
