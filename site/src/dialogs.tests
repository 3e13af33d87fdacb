import test_tabs { css, wait }
import ./helpers/activity { Activity, begin }
import ./helpers/keyboard { play, press_quickly }
import ./helpers/opening { open_sheet }
import ./helpers/reading { heights, readout, revision_count, sluices }

with test_tabs

test "a dialog holds a fall, which is still held when it closes" {
  tab = open_sheet(7)
  play(tab, "right right right")
  tab.click(each("How to play", "All sheets"))
  wait(10s)
  tab.click("Close")
  wait(10s)
  expect heights(tab) == ["11 m"] and revision_count(tab) == 0
  expect readout(tab).starts_with("Fall held;")
  play(tab, "space")
  expect heights(tab) == ["6.5 m"]
}

test "a demonstration waits behind a dialog, and then carries on" {
  tab = open_sheet(1)
  tab.click("Ask the engineer to demonstrate")
  tab.click(each("How to play", "All sheets"))
  wait(10s)
  expect heights(tab) == ["0 m"]
  tab.click("Close")
  wait(5s)
  expect tab.is_visible("Demonstrated")
}

test "the engineer's dashed line gets a whole second after a dialog closes" {
  tab = open_sheet(1)
  tab.click("Ask the engineer to demonstrate")
  wait(900ms)
  tab.click("How to play")
  tab.press("escape")
  wait(800ms)
  expect readout(tab).starts_with("The engineer has the helm. Meet at 5 m")
  wait(500ms)
  expect heights(tab) == ["5 m"]
}

test "a dialog leaves the aim, and the news of a lapse, as they were" {
  tab = open_sheet(2)
  play(tab, "space right right")
  press_quickly(tab, "left left space")
  wait(1s)
  (keys, line) =
    each(("", "The sluice lapsed."), ("down", "Fall held; sail to let go. Meet at 3.5 m"))
  if keys != "" { play(tab, keys) }
  tab.click("How to play")
  tab.click("Close")
  expect readout(tab).starts_with(line)
}

test "no move begins behind a dialog, whatever was under way and whichever key is pressed" {
  set_time_limit(120s)
  tab = open_sheet(7)
  (activity, opener) = (each(Activity.all), each("How to play", "All sheets"))
  moves = begin(tab, activity)
  before = (heights(tab), sluices(tab))
  tab.click(opener)

  // Space would press Close, until the click on the heading has taken the focus from that.
  for target in [css("dialog h2"), "Close"] {
    press_quickly(tab, if target == "Close" { "right space f f z r" } else { "right f f z r" })
    wait(1s)
    expect (heights(tab), sluices(tab)) == before
    tab.click(target)
  }

  // The engineer's next move begins at once, but none of the player's orders is left over.
  if activity == :watching {
    tab.click("Take over from here")
    tab.click("Undo")
  }

  wait(1s)
  expect (heights(tab), sluices(tab)) == before and not readout(tab).contains("lapsed")
  for _ in 0..moves { tab.click("Undo") }
  expect tab.is_disabled("Undo")
}
