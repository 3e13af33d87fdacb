import test_tabs { css, wait }
import ./helpers { open_sheet }

with test_tabs

test "whatever is playing out, Space presses no button until there's a stamp" {
  set_time_limit(120s)
  tab = open_sheet(7)

  // This sails, falls, glides, finishes, restarts and goes back to the finish.
  var stamps = 0
  for key in ("right ".repeat(12) + "r z").split(' ') {
    tab.focus("Mute")
    tab.press(key)
    tab.press("space")
    expect tab.is_visible("Mute") and tab.count(css(".stamp")) == 0
    wait(1500ms)
    stamps += tab.count(css(".stamp"))
  }

  expect stamps == 2
}
