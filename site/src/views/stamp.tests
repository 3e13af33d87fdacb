import test_tabs { BrowserTab, becomes_true, css, wait }
import ../helpers { heights, open_sheet, play, readout }

with test_tabs

const across = "right right right right right right right right"

fn stamp(tab: BrowserTab) -> List<Text> { tab.texts(css(".stamp h2, .stamp p")) }

fn watch_to_the_end(tab: BrowserTab) {
  tab.click("Ask the engineer to demonstrate")
  expect becomes_true(60s, () => tab.is_visible("Demonstrated"))
}

fn take_over_in_first_glide(tab: BrowserTab) {
  tab.click("Ask the engineer to demonstrate")
  expect becomes_true(5s, () => readout(tab) == "The sluice is open. Kindly stand by.")
  tab.click("Take over from here")
  wait(1500ms)
}

test "repeating the engineer's last move earns no approval" {
  tab = open_sheet(1)
  watch_to_the_end(tab)
  play(tab, "z right")
  expect stamp(tab) == ["Assisted", "1 sluice, 1 by the engineer."]
  tab.click("Your turn")
  expect heights(tab) == ["0 m"]
  tab.click("All sheets")
  expect tab.is_visible("Drawing register: 0 of 12 approved")
}

test "an assisted finish gives the engineer's share, and leads on without setting a best" {
  tab = open_sheet(2)
  take_over_in_first_glide(tab)
  expect heights(tab) == ["4 m"]
  play(tab, "right right right right right space right right")
  expect stamp(tab) == ["Assisted", "2 sluices, 1 by the engineer."] and tab.is_focused("Proceed")
  tab.click("Proceed")
  expect tab.is_visible("Sheet 3 of 12")
  tab.click("All sheets")
  expect tab.texts(css(".sheets small"))[1] == "Estimate: 2 sluices"
}

test "the engineer's share comes back with an undone restart, and goes with an undone sluice" {
  tab = open_sheet(1)
  take_over_in_first_glide(tab)
  play(tab, "r z {across}")
  expect stamp(tab) == ["Assisted", "1 sluice, 1 by the engineer."]
  play(tab, "z z z z z z z z z")
  expect heights(tab) == ["0 m"] and tab.is_disabled("Undo")
  play(tab, "space {across}")
  expect tab.is_visible("Approved")
  tab.click("All sheets")
  expect tab.texts(css(".sheets small"))[0] == "✓ Best 1, estimate 1"
}
