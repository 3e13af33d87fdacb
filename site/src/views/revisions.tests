import test_tabs { BrowserTab, css, wait }
import ../helpers/keyboard { play }
import ../helpers/opening { open_sheet }
import ../helpers/reading { heights, is_inked, readout }

with test_tabs

test "the revisions are listed latest first, and their remarks come round again" {
  set_time_limit(120s)
  tab = open_sheet(1)
  play(tab, "space")
  for _ in 0..8 {
    play(tab, "left")
    wait(3s)
    play(tab, "z")
  }

  tab.reload()
  expect tab.texts(css(".revisions li")) == [
    "Rev. H Patience fell 5 m. Now supplied in two parts.",
    "Rev. G Patience fell 5 m. See previous revisions.",
    "Rev. F Patience fell 5 m. Keel made optional.",
    "Rev. E Patience fell 5 m. Ventilation improved.",
    "Rev. D Patience fell 5 m. Cargo delivered early.",
    "Rev. C Patience fell 5 m. Ground found to be as drawn.",
    "Rev. B Patience fell 5 m. Hull shortened to suit.",
    "Rev. A Patience fell 5 m. Now supplied in two parts.",
  ]
}

fn wreck_on_low_bridge(tab: BrowserTab) {
  play(tab, "right right right")
  wait(8s)
}

test "a wreck is recorded as a revision, which outlasts its undoing" {
  tab = open_sheet(8)
  wreck_on_low_bridge(tab)
  expect readout(tab) == "Patience fell 11 m, and is rated for 3 m. Kindly undo."
  expect is_inked(tab, 4.5, 0.25) and tab.is_disabled("Open sluice")

  play(tab, "right space z")
  expect heights(tab) == ["11 m"] and is_inked(tab, 3.5, 12.55) and not is_inked(tab, 4.5, 0.25)
  expect tab.texts(css(".revisions li"))
    == ["Rev. A Patience fell 11 m. Now supplied in two parts."]
}

test "a revision names the ship that fell, and gives its drop and not its height" {
  tab = open_sheet(6)
  play(tab, "2 right right right right space down space")
  expect heights(tab) == ["0 m", "10.5 m", "0 m"]
  play(tab, "right")
  wait(6s)
  expect readout(tab) == "Aggregate fell 7.5 m, and is rated for 3 m. Kindly undo."
  expect tab.texts(css(".revisions li"))
    == ["Rev. A Aggregate fell 7.5 m. Now supplied in two parts."]
}

test "undoing a restart doesn't bring a wreck back" {
  tab = open_sheet(8)
  for _ in 0..2 {
    wreck_on_low_bridge(tab)
    play(tab, "r")
  }

  play(tab, "z")
  expect heights(tab) == ["11 m"] and tab.texts(css(".revisions b")) == ["Rev. B", "Rev. A"]
}
