import test_tabs { BrowserTab, css, wait }
import ./helpers/keyboard { play }
import ./helpers/opening { open_sheet }
import ./helpers/reading { heights, is_inked, readout, sluices }

with test_tabs

test "the canvas is painted blue" {
  tab = open_sheet(1)
  wait(100ms)
  color = tab.color_at(css("canvas"), 5.0, 5.0)
  expect (color.r, color.g, color.b) == (18, 64, 138)
}

test "an arrow key sails the ship and its marker, and Z takes that back" {
  tab = open_sheet(1)
  expect tab.is_disabled("Undo")
  play(tab, "right")
  expect is_inked(tab, 4.5, 1.55) and not is_inked(tab, 3.5, 1.55)
  play(tab, "z")
  expect is_inked(tab, 3.5, 1.55) and tab.is_disabled("Undo")
}

test "a sail button goes one length, whether it's clicked or entered" {
  tab = open_sheet(1)
  tab.click("Sail left")
  wait(1s)
  expect is_inked(tab, 2.5, 1.55)
  tab.press_in("Sail left", "enter")
  wait(1s)
  expect is_inked(tab, 1.5, 1.55)
}

test "a restart can be undone" {
  tab = open_sheet(1)
  play(tab, "right right r")
  expect is_inked(tab, 3.5, 1.55) and tab.is_disabled("Restart")
  play(tab, "z")
  expect is_inked(tab, 5.5, 1.55)
}

test "the helm passes by key or by button, and only to a ship" {
  tab = open_sheet(9)
  at_helm = css(".convoy [aria-pressed=true] b")
  expect heights(tab) == ["14 m", "0 m", "14 m"]
  play(tab, "3 c")
  expect tab.texts(at_helm) == ["1 Patience"]
  tab.click("Aggregate")
  play(tab, "4")
  expect tab.texts(at_helm) == ["2 Aggregate"]
}

test "the page fits a phone" {
  tab = open_sheet(12)
  tab.resize(360, 740)
  expect not tab.overflows_horizontally(css("html")) and tab.is_disabled("Next sheet")
}

// The first dash of the meeting line is just inside the left edge.
fn has_dashed_line(tab: BrowserTab, meters: F64) -> Bool { is_inked(tab, 0.12, meters) }

test "the dashed line shows the meeting level beforehand, and the sluice keeps to it" {
  tab = open_sheet(2)
  wait(200ms)
  expect readout(tab) == "Meet at 4 m: Patience up 4 m, Basin A down 4 m."
  expect has_dashed_line(tab, 4.0) and not has_dashed_line(tab, 8.0)

  play(tab, "up")
  expect readout(tab) == "Meet at 8 m: Patience up 8 m, Basin B down 8 m."
  expect has_dashed_line(tab, 8.0) and not has_dashed_line(tab, 4.0)

  tab.click("Aim lower")
  tab.click("Open sluice")
  wait(2s)
  expect heights(tab) == ["4 m"]
  expect readout(tab) == "Meet at 10 m: Patience up 6 m, Basin B down 6 m."
  expect tab.texts(css(".title-block dd"))[1..] == ["1", "2", "3 m"]
}

test "a sluice that can't be opened says why, and does nothing" {
  tab = open_sheet(7)
  expect readout(tab) == "Basin A is not in clear view." and tab.is_disabled("Open sluice")
  play(tab, "space")
  expect heights(tab) == ["12 m"] and tab.is_disabled("Undo")
}

test "Space opens the sluice, and doesn't press the button that was clicked last" {
  tab = open_sheet(2)
  play(tab, "space")
  expect heights(tab) == ["4 m"] and tab.is_visible("Order of Works")
}

test "a fall can be held and lowered, and ended by a sluice" {
  tab = open_sheet(8)
  play(tab, "right right right f")
  wait(3s)
  expect heights(tab) == ["10 m"]
  tab.click("Drop 1 m")
  wait(1s)
  expect readout(tab)
    == "Fall held; sail to let go. Meet at 10 m: Patience up 1 m, Basin A down 1 m."
  play(tab, "space")
  expect heights(tab) == ["10 m"] and tab.is_disabled("Hold fall")
}

fn wreck_on_low_bridge(tab: BrowserTab) {
  play(tab, "right right right")
  wait(8s)
}

test "a wreck is recorded as a revision, which outlasts its undoing" {
  tab = open_sheet(8)
  wreck_on_low_bridge(tab)
  expect readout(tab) == "Patience fell 11 m, and is rated for 3 m. Kindly undo."
  expect is_inked(tab, 4.5, 0.25) and tab.is_disabled("Open sluice")

  play(tab, "right space z")
  expect heights(tab) == ["11 m"] and is_inked(tab, 3.5, 12.55) and not is_inked(tab, 4.5, 0.25)
  expect tab.texts(css(".revisions li"))
    == ["Rev. A Patience fell 11 m. Now supplied in two parts."]
}

test "a revision names the ship that fell, and gives its drop and not its height" {
  tab = open_sheet(6)
  play(tab, "2 right right right right space down space")
  expect heights(tab) == ["0 m", "10.5 m", "0 m"]
  play(tab, "right")
  wait(6s)
  expect readout(tab) == "Aggregate fell 7.5 m, and is rated for 3 m. Kindly undo."
  expect tab.texts(css(".revisions li"))
    == ["Rev. A Aggregate fell 7.5 m. Now supplied in two parts."]
}

test "undoing a restart doesn't bring a wreck back" {
  tab = open_sheet(8)
  for _ in 0..2 {
    wreck_on_low_bridge(tab)
    play(tab, "r")
  }

  play(tab, "z")
  expect heights(tab) == ["11 m"] and tab.texts(css(".revisions b")) == ["Rev. B", "Rev. A"]
}

test "the general notes list the keys" {
  tab = open_sheet(1)
  tab.click("How to play")
  expect tab.is_visible("Open the sluice")
  tab.press("escape")
  expect not tab.is_visible("Open the sluice")
}

test "a player is told when the height has run out, and when a ship won't fit" {
  tab = open_sheet(2)
  play(tab, "up space")
  expect readout(tab) == "There is no longer enough height on this sheet. Kindly undo."
  play(tab, "z right right right right")
  expect readout(tab).starts_with("The vessel does not fit that way. Meet at 4 m")
  play(tab, "left")
  expect readout(tab).starts_with("Meet at 4 m")
}

test "muting is remembered" {
  tab = open_sheet(1)
  tab.click("Mute")
  tab.reload()
  tab.click("Unmute")
  expect tab.is_visible("Mute")
}

test "a held key sails on until it's let go" {
  tab = open_sheet(9)
  tab.press("2")
  tab.key_down("left")
  wait(550ms)
  tab.key_up("left")
  wait(2s)
  expect is_inked(tab, 6.5, 1.55)
}

test "a ship that's berthed ahead of its convoy is told to change ship" {
  tab = open_sheet(4)
  play(tab, "space right right right 2 right right right space right right right")
  play(tab, "1 down space right right right")
  expect heights(tab) == ["6 m", "6 m"] and sluices(tab) == "3"
  expect readout(tab) == "Berthed; kindly change ship. Basin A is not in clear view."
}
