// Orders that are given while another move is playing out, and those of them that lapse.
import test_tabs { BrowserTab, css, wait }
import ./helpers/keyboard { play, press_quickly }
import ./helpers/opening { open_sheet }
import ./helpers/reading { heights, readout, revision_count, sluices }

with test_tabs

test "a sluice that lapses at an edge says so, and holds the fall" {
  tab = open_sheet(2)
  play(tab, "space right right")
  press_quickly(tab, "left left space")
  wait(10s)
  expect heights(tab) == ["3 m"] and sluices(tab) == "1" and revision_count(tab) == 0
  expect readout(tab)
    == "The sluice lapsed. Fall held; sail to let go. "
      + "Meet at 9.5 m: Patience up 6.5 m, Basin B down 6.5 m."

  tab.press("space")
  expect readout(tab) == "The sluice is open. Kindly stand by."
  wait(2s)
  expect heights(tab) == ["9.5 m"] and not readout(tab).contains("lapsed")
}

fn held_over_low_bridge() -> BrowserTab {
  tab = open_sheet(8)
  play(tab, "right right right f")
  expect heights(tab) == ["10 m"]
  tab
}

test "four quick presses of F drop four meters, and a sluice behind them lapses" {
  tab = held_over_low_bridge()
  press_quickly(tab, "f f f f space")
  wait(10s)
  expect heights(tab) == ["6 m"] and sluices(tab) == "0"
  expect readout(tab).starts_with("The sluice lapsed. Fall held;")
  expect readout(tab).ends_with("Meet at 8.5 m: Patience up 2.5 m, Basin A down 2.5 m.")
  play(tab, "space")
  expect heights(tab) == ["8.5 m"]
}

test "presses of F that are left over after a wreck count for nothing" {
  tab = held_over_low_bridge()
  for _ in 0..12 { tab.press("f") }
  wait(10s)
  expect tab.texts(css(".revisions li"))
    == ["Rev. A Patience fell 11 m. Now supplied in two parts."]
  tab.press("z")
  wait(10s)
  expect heights(tab) == ["11 m"] and tab.is_disabled("Hold fall")
}

test "an F that's pressed behind a waiting sail holds that sail's fall" {
  tab = open_sheet(7)
  press_quickly(tab, "right right right")
  if each(true, false) { tab.press("f") } else { tab.click("Hold fall") }
  wait(10s)
  expect heights(tab) == ["11 m"] and readout(tab).starts_with("Fall held;")
}

test "a sail that lapses at an edge holds nothing" {
  tab = open_sheet(7)
  press_quickly(tab, "right right right right")
  wait(1s)
  expect readout(tab).starts_with("Falling.")
  wait(9s)
  expect readout(tab) == "Patience fell 12 m, and is rated for 3 m. Kindly undo."
}
