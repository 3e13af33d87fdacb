import test_tabs { css }
import ../helpers { heights, open_sheet, play }

with test_tabs

test "the register shows what's approved, and opens any sheet" {
  tab = open_sheet(1)
  play(tab, "space right right right right right right right right")
  tab.click("All sheets")
  expect tab.is_visible("Drawing register: 1 of 12 approved")
  expect tab.texts(css(".sheets small"))[..2] == ["✓ Best 1, estimate 1", "Estimate: 2 sluices"]
  tab.click(css(".sheets b", text: "12. The Summit"))
  expect heights(tab) == ["4 m", "0 m", "0 m", "0 m"]
}

test "a look at the register doesn't disturb the sheet in hand" {
  tab = open_sheet(2)
  play(tab, "space")
  tab.click("All sheets")
  play(tab, "r")
  tab.click(css(".sheets b", text: "2. Order of Works"))
  expect heights(tab) == ["4 m"]
}
