import test_tabs { BrowserTab, css, wait }
import ./helpers/keyboard { across, play, press_quickly }
import ./helpers/opening { open_sheet }
import ./helpers/reading { heights, readout, revision_count, sluices }

with test_tabs

test "a player can take over from the engineer, and finish the sheet" {
  tab = open_sheet(1)
  tab.click("Ask the engineer to demonstrate")
  wait(1600ms)
  if each(true, false) { tab.click("Take over from here") } else { tab.press("up") }
  wait(5s)
  expect heights(tab) == ["5 m"] and not tab.is_visible("Demonstrated")
  play(tab, across)
  expect tab.is_visible("Assisted")
}

test "a demonstration doesn't carry on to another sheet" {
  tab = open_sheet(1)
  tab.click("Ask the engineer to demonstrate")
  tab.click("Next sheet")
  wait(5s)
  expect heights(tab) == ["0 m"] and tab.is_disabled("Undo")
}

test "random use doesn't break the page" {
  set_time_limit(120s)
  open_sheet(11).run_random_steps(60)
}

test "a stray press of Next sheet loses nothing" {
  tab = open_sheet(2)
  play(tab, "space enter")
  tab.click("Previous sheet")
  expect tab.is_visible("Order of Works") and heights(tab) == ["4 m"]
}

test "a sheet is found as it was left, with its revisions and its way back" {
  set_time_limit(120s)

  // It's left under sail, in a fall, with a sluice waiting, in a glide, or wrecked.
  (keys, pause, height, undone_height) = each(
    ("right", 0s, "12 m", "12 m"),
    ("right right right", 0s, "11 m", "12 m"),
    ("right right right space", 0s, "11 m", "12 m"),
    ("right right right f space", 0s, "6.5 m", "11 m"),
    ("right right right", 8s, "0 m", "12 m"),
  )
  tab = open_sheet(7)
  for key in keys.split(' ') {
    wait(400ms)
    tab.press(key)
  }

  wait(pause)
  revisions = tab.texts(css(".revisions li"))
  tab.click("Next sheet")
  play(tab, "left")
  tab.click("All sheets")
  tab.click(css(".sheets b", text: "7. Controlled Descent"))
  wait(3s)
  expect heights(tab) == [height] and tab.texts(css(".revisions li")) == revisions
  tab.click("Undo")
  expect heights(tab) == [undone_height]
}

test "a finished sheet is found at its start, and an undo leads back to the finish" {
  tab = open_sheet(1)
  play(tab, "space {across} enter")
  tab.click("Previous sheet")
  expect heights(tab) == ["0 m"] and not tab.is_visible("Approved")
  play(tab, "z")
  expect tab.is_visible("Approved")
}

test "a dialog holds a fall, which is still held when it closes" {
  tab = open_sheet(7)
  play(tab, "right right right")
  tab.click(each("How to play", "All sheets"))
  wait(10s)
  tab.click("Close")
  wait(10s)
  expect heights(tab) == ["11 m"] and revision_count(tab) == 0
  expect readout(tab).starts_with("Fall held;")
  play(tab, "space")
  expect heights(tab) == ["6.5 m"]
}

test "a demonstration waits behind a dialog, and then carries on" {
  tab = open_sheet(1)
  tab.click("Ask the engineer to demonstrate")
  tab.click(each("How to play", "All sheets"))
  wait(10s)
  expect heights(tab) == ["0 m"]
  tab.click("Close")
  wait(5s)
  expect tab.is_visible("Demonstrated")
}

test "the engineer's dashed line gets a whole second after a dialog closes" {
  tab = open_sheet(1)
  tab.click("Ask the engineer to demonstrate")
  wait(900ms)
  tab.click("How to play")
  tab.press("escape")
  wait(800ms)
  expect readout(tab).starts_with("The engineer has the helm. Meet at 5 m")
  wait(500ms)
  expect heights(tab) == ["5 m"]
}

test "a dialog leaves the aim, and the news of a lapse, as they were" {
  tab = open_sheet(2)
  play(tab, "space right right")
  press_quickly(tab, "left left space")
  wait(1s)
  (keys, line) =
    each(("", "The sluice lapsed."), ("down", "Fall held; sail to let go. Meet at 3.5 m"))
  if keys != "" { play(tab, keys) }
  tab.click("How to play")
  tab.click("Close")
  expect readout(tab).starts_with(line)
}

type Activity = tapping | holding_a_key | awaiting_a_sluice | falling | lowering | watching

// Gets something under way on sheet 7, and returns the number of moves that have begun.
fn begin(tab: BrowserTab, activity: Activity) -> Int {
  is_in_midair = activity is :awaiting_a_sluice | :falling | :lowering
  if is_in_midair { play(tab, "right right right") }
  match activity {
    :tapping => press_quickly(tab, "right right right")
    :holding_a_key => tab.key_down("right")
    :awaiting_a_sluice => tab.press("space")
    :falling => {}
    :lowering => press_quickly(tab, "f f f")
    :watching => {
      tab.click("Ask the engineer to demonstrate")
      while tab.is_disabled("Undo") { wait(100ms) }
    }
  }

  if is_in_midair { 3 } else { 1 }
}

test "no move begins behind a dialog, whatever was under way and whichever key is pressed" {
  set_time_limit(120s)
  tab = open_sheet(7)
  (activity, opener) = (each(Activity.all), each("How to play", "All sheets"))
  moves = begin(tab, activity)
  before = (heights(tab), sluices(tab))
  tab.click(opener)

  // Space would press Close, until the click on the heading has taken the focus from that.
  for target in [css("dialog h2"), "Close"] {
    press_quickly(tab, if target == "Close" { "right space f f z r" } else { "right f f z r" })
    wait(1s)
    expect (heights(tab), sluices(tab)) == before
    tab.click(target)
  }

  // The engineer's next move begins at once, but none of the player's orders is left over.
  if activity == :watching {
    tab.click("Take over from here")
    tab.click("Undo")
  }

  wait(1s)
  expect (heights(tab), sluices(tab)) == before and not readout(tab).contains("lapsed")
  for _ in 0..moves { tab.click("Undo") }
  expect tab.is_disabled("Undo")
}

test "once a tab is hidden, no move begins and nothing is saved until the next order" {
  set_time_limit(120s)
  tab = open_sheet(7)
  (activity, has_dialog) = (each(Activity.all), each(false, true))
  moves = begin(tab, activity)
  if has_dialog { tab.click("How to play") }
  before = (heights(tab), sluices(tab))
  key = "place/standard/Controlled Descent"
  tab.hide()
  tab.store(:local, key, "another tab's play")
  tab.show()
  if has_dialog { tab.click("Close") }
  wait(2s)
  expect (heights(tab), sluices(tab)) == before and tab.stored(:local, key) == "another tab's play"
  expect tab.is_visible("Ask the engineer to demonstrate") and not readout(tab).contains("lapsed")

  // Each move that had begun was made, and no other.
  for _ in 0..moves { tab.click("Undo") }
  expect tab.is_disabled("Undo")
}
