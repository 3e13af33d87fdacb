import test_tabs { BrowserTab, css, open_blank_tab, wait }
import ../helpers/keyboard { across, play }
import ../helpers/opening { open_sheet }
import ../helpers/reading { heights, readout }

with test_tabs

test "a finished sheet is stamped, and the stamp leads to the next, which is remembered" {
  tab = open_sheet(1)
  play(tab, "space {across}")
  expect tab.is_visible("Approved") and tab.is_visible("1 sluice, as estimated. Nobody jumped.")
  play(tab, each("enter", "space"))
  expect tab.is_visible("Order of Works") and heights(tab) == ["0 m"]
  tab.reload()
  expect tab.is_visible("Order of Works")
}

test "the finishing move can be undone" {
  tab = open_sheet(1)
  play(tab, "space {across} z")
  expect not tab.is_visible("Approved")
  play(tab, "right")
  expect tab.is_visible("Approved")
}

test "the leader fetches up the gravel, and the sheet waits for both" {
  tab = open_sheet(4)
  play(tab, "space right right right 2 right right right space right right right")
  expect heights(tab) == ["8 m", "4 m"]
  play(tab, "1 down")
  expect readout(tab) == "Meet at 6 m: Patience down 2 m, Aggregate up 2 m."
  play(tab, "space right right right")
  expect tab.texts(css(".convoy i")) == ["✓ berthed", "gravel"] and not tab.is_visible("Approved")
  play(tab, "c right right right")
  expect tab.is_visible("3 sluices, as estimated. Nobody jumped.")
}

// The ship crosses the basin and leaves its far end, where a second sluice is a waste.
fn descend(tab: BrowserTab, is_wasteful: Bool) {
  play(tab, "r right right right space right right right right right right")
  if is_wasteful { play(tab, "space right") }
  wait(2s)
  play(tab, "right right")
}

fn saved_best(tab: BrowserTab) -> Int? {
  json.decode<Records>(try tab.stored(:local, "records")).fewest_sluices.get("Controlled Descent")
}

test "only a better result replaces the record" {
  set_time_limit(120s)
  tab = open_sheet(7)
  descend(tab, true)
  expect tab.is_visible("2 sluices, 1 over the estimate, as is customary.") and saved_best(tab) == 2
  descend(tab, false)
  descend(tab, true)
  expect tab.is_visible("Approved") and saved_best(tab) == 1
}

test "a record that can't be used leads to the first sheet" {
  tab = open_blank_tab()
  tab.store(:local, "records", each("nonsense", `{"last_sheet": "Withdrawn"}`))
  tab.visit("/")
  expect tab.is_visible("General Arrangement")
}

test "a press of Space as the convoy arrives doesn't turn the sheet" {
  tab = open_sheet(1)
  tab.focus("Next sheet")
  play(tab, "space right right right right right right right")
  tab.press("right")
  play(tab, "space")
  expect tab.is_visible("General Arrangement") and tab.is_visible("Approved")
}

test "play goes on if nothing can be saved, and the notice keeps its own style of button" {
  tab = open_sheet(1)
  tab.set_storage_full(true)
  tab.click("Next sheet")
  play(tab, "space")
  expect heights(tab) == ["4 m"]

  // Only a canvas's colors can be read, so the drawing's white buttons are known by their height.
  expect tab.bounding_box("Dismiss").height < tab.bounding_box("Undo").height
}
