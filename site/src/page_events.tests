import test_tabs { wait }
import ./helpers/activity { Activity, begin }
import ./helpers/keyboard { play }
import ./helpers/opening { open_page, open_sheet, reload }
import ./helpers/reading { heights, is_helm_at, readout, revision_count, sluices }

with test_tabs

test "once a tab is hidden, no move begins and nothing is saved until the next order" {
  set_time_limit(120s)
  tab = open_sheet(7)
  (activity, has_dialog) = (each(Activity.all), each(false, true))
  moves = begin(tab, activity)
  if has_dialog { tab.click("How to play") }
  before = (heights(tab), sluices(tab))
  key = "place/standard/Controlled Descent"
  tab.hide()
  tab.store(:local, key, "another tab's play")
  tab.show()
  if has_dialog { tab.click("Close") }
  wait(2s)
  expect (heights(tab), sluices(tab)) == before and tab.stored(:local, key) == "another tab's play"
  expect tab.is_visible("Ask the engineer to demonstrate") and not readout(tab).contains("lapsed")

  // Each move that had begun was made, and no other.
  for _ in 0..moves { tab.click("Undo") }
  expect tab.is_disabled("Undo")
}

test "looking at a tab that was left in a fall doesn't destroy another's play" {
  set_time_limit(120s)
  first = open_sheet(7)
  play(first, "right right right")
  first.hide()
  second = open_page()
  play(second, "space right right right right")
  first.show()
  wait(6s)
  expect heights(first) == ["11 m"] and is_helm_at(first, 5, 11)
  expect readout(first).starts_with("Fall held;")
  first.close()
  reload(second)
  expect heights(second) == ["6.5 m"] and is_helm_at(second, 9, 6.5)
  expect sluices(second) == "1" and revision_count(second) == 0
}

test "looking at a tab that was left in a demonstration doesn't destroy another's play" {
  set_time_limit(120s)
  first = open_sheet(4)
  second = open_page()
  second.click("Ask the engineer to demonstrate")
  second.hide()
  play(first, "space right right right 2 right right right space")
  second.show()
  wait(6s)
  expect second.is_disabled("Undo") and second.is_visible("Ask the engineer to demonstrate")
  reload(first)
  expect heights(first) == ["8 m", "4 m"] and sluices(first) == "2" and is_helm_at(first, 7, 4)
  play(first, "1")
  expect is_helm_at(first, 10, 8)
}
