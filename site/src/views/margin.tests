import test_tabs { css }
import ../helpers/keyboard { play }
import ../helpers/opening { open_sheet }
import ../helpers/reading { heights }

with test_tabs

test "the helm passes by key or by button, and only to a ship" {
  tab = open_sheet(9)
  at_helm = css(".convoy [aria-pressed=true] b")
  expect heights(tab) == ["14 m", "0 m", "14 m"]
  play(tab, "3 c")
  expect tab.texts(at_helm) == ["1 Patience"]
  tab.click("Aggregate")
  play(tab, "4")
  expect tab.texts(at_helm) == ["2 Aggregate"]
}
