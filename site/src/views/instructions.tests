import test_tabs
import ../helpers/opening { open_sheet }

with test_tabs

test "the general notes list the keys" {
  tab = open_sheet(1)
  tab.click("How to play")
  expect tab.is_visible("Open the sluice")
  tab.press("escape")
  expect not tab.is_visible("Open the sluice")
}
