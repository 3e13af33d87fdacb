import test_tabs
import ../helpers/keyboard { play }
import ../helpers/opening { open_sheet }
import ../helpers/reading { heights }

with test_tabs

test "play goes on if nothing can be saved, and the notice keeps its own style of button" {
  tab = open_sheet(1)
  tab.set_storage_full(true)
  tab.click("Next sheet")
  play(tab, "space")
  expect heights(tab) == ["4 m"]

  // Only a canvas's colors can be read, so the drawing's white buttons are known by their height.
  expect tab.bounding_box("Dismiss").height < tab.bounding_box("Undo").height
}
