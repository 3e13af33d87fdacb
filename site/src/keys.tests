import test_tabs { css, wait }
import ./helpers { heights, open_sheet, play, press_quickly, readout, revision_count, sluices }

with test_tabs

test "whatever is playing out, Space presses no button until there's a stamp" {
  set_time_limit(120s)
  tab = open_sheet(7)

  // This sails, falls, glides, finishes, restarts and goes back to the finish.
  var stamps = 0
  for key in ("right ".repeat(12) + "r z").split(' ') {
    tab.focus("Mute")
    tab.press(key)
    tab.press("space")
    expect tab.is_visible("Mute") and tab.count(css(".stamp")) == 0
    wait(1500ms)
    stamps += tab.count(css(".stamp"))
  }

  expect stamps == 2
}

test "a sluice that lapses at an edge says so, and holds the fall" {
  tab = open_sheet(2)
  play(tab, "space right right")
  press_quickly(tab, "left left space")
  wait(10s)
  expect heights(tab) == ["3 m"] and sluices(tab) == "1" and revision_count(tab) == 0
  expect readout(tab)
    == "The sluice lapsed. Fall held; sail to let go. "
      + "Meet at 9.5 m: Patience up 6.5 m, Basin B down 6.5 m."

  tab.press("space")
  expect readout(tab) == "The sluice is open. Kindly stand by."
  wait(2s)
  expect heights(tab) == ["9.5 m"] and not readout(tab).contains("lapsed")
}
