import test_tabs { css, wait }
import ./helpers/keyboard { across, play }
import ./helpers/opening { open_sheet }
import ./helpers/reading { heights }

with test_tabs

test "a player can take over from the engineer, and finish the sheet" {
  tab = open_sheet(1)
  tab.click("Ask the engineer to demonstrate")
  wait(1600ms)
  if each(true, false) { tab.click("Take over from here") } else { tab.press("up") }
  wait(5s)
  expect heights(tab) == ["5 m"] and not tab.is_visible("Demonstrated")
  play(tab, across)
  expect tab.is_visible("Assisted")
}

test "a demonstration doesn't carry on to another sheet" {
  tab = open_sheet(1)
  tab.click("Ask the engineer to demonstrate")
  tab.click("Next sheet")
  wait(5s)
  expect heights(tab) == ["0 m"] and tab.is_disabled("Undo")
}

test "a stray press of Next sheet loses nothing" {
  tab = open_sheet(2)
  play(tab, "space enter")
  tab.click("Previous sheet")
  expect tab.is_visible("Order of Works") and heights(tab) == ["4 m"]
}

test "a sheet is found as it was left, with its revisions and its way back" {
  set_time_limit(120s)

  // It's left under sail, in a fall, with a sluice waiting, in a glide, or wrecked.
  (keys, pause, height, undone_height) = each(
    ("right", 0s, "12 m", "12 m"),
    ("right right right", 0s, "11 m", "12 m"),
    ("right right right space", 0s, "11 m", "12 m"),
    ("right right right f space", 0s, "6.5 m", "11 m"),
    ("right right right", 8s, "0 m", "12 m"),
  )
  tab = open_sheet(7)
  for key in keys.split(' ') {
    wait(400ms)
    tab.press(key)
  }

  wait(pause)
  revisions = tab.texts(css(".revisions li"))
  tab.click("Next sheet")
  play(tab, "left")
  tab.click("All sheets")
  tab.click(css(".sheets b", text: "7. Controlled Descent"))
  wait(3s)
  expect heights(tab) == [height] and tab.texts(css(".revisions li")) == revisions
  tab.click("Undo")
  expect heights(tab) == [undone_height]
}

test "a finished sheet is found at its start, and an undo leads back to the finish" {
  tab = open_sheet(1)
  play(tab, "space {across} enter")
  tab.click("Previous sheet")
  expect heights(tab) == ["0 m"] and not tab.is_visible("Approved")
  play(tab, "z")
  expect tab.is_visible("Approved")
}
