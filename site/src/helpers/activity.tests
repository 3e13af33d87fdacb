// Gets play under way, for the tests of what stops it.
import test_tabs { BrowserTab, wait }
import ./keyboard { play, press_quickly }

pub type Activity = tapping | holding_a_key | awaiting_a_sluice | falling | lowering | watching

// Gets something under way on sheet 7, and returns the number of moves that have begun.
pub fn begin(tab: BrowserTab, activity: Activity) -> Int {
  is_in_midair = activity is :awaiting_a_sluice | :falling | :lowering
  if is_in_midair { play(tab, "right right right") }
  match activity {
    :tapping => press_quickly(tab, "right right right")
    :holding_a_key => tab.key_down("right")
    :awaiting_a_sluice => tab.press("space")
    :falling => {}
    :lowering => press_quickly(tab, "f f f")
    :watching => {
      tab.click("Ask the engineer to demonstrate")
      while tab.is_disabled("Undo") { wait(100ms) }
    }
  }

  if is_in_midair { 3 } else { 1 }
}
