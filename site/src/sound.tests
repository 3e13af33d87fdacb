import test_tabs
import ./helpers/opening { open_sheet }

with test_tabs

test "muting is remembered" {
  tab = open_sheet(1)
  tab.click("Mute")
  tab.reload()
  tab.click("Unmute")
  expect tab.is_visible("Mute")
}
