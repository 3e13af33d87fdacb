import test_tabs { BrowserTab, open_blank_tab, wait }
import ../helpers/keyboard { play }
import ../helpers/opening { open_sheet }

with test_tabs

// The ship crosses the basin and leaves its far end, where a second sluice is a waste.
fn descend(tab: BrowserTab, is_wasteful: Bool) {
  play(tab, "r right right right space right right right right right right")
  if is_wasteful { play(tab, "space right") }
  wait(2s)
  play(tab, "right right")
}

fn saved_best(tab: BrowserTab) -> Int? {
  json.decode<Records>(try tab.stored(:local, "records")).fewest_sluices.get("Controlled Descent")
}

test "only a better result replaces the record" {
  set_time_limit(120s)
  tab = open_sheet(7)
  descend(tab, true)
  expect tab.is_visible("2 sluices, 1 over the estimate, as is customary.") and saved_best(tab) == 2
  descend(tab, false)
  descend(tab, true)
  expect tab.is_visible("Approved") and saved_best(tab) == 1
}

test "a record that can't be used leads to the first sheet" {
  tab = open_blank_tab()
  tab.store(:local, "records", each("nonsense", `{"last_sheet": "Withdrawn"}`))
  tab.visit("/")
  expect tab.is_visible("General Arrangement")
}
