import json
import test_tabs { BrowserTab, becomes_true, css, open_tab, wait }
import ../helpers/drafting { copy_sheet, enter_office, open_office }
import ../helpers/keyboard { play, press_quickly, sail_right }
import ../helpers/listing { SavedForm, address_of, remove_sheet, save_sheets }
import ../helpers/opening { choose_sheet, open_page, open_sheet, reload }
import ../helpers/reading {
  header, heights, is_helm_at, readout, revision_count, sluices, stamp_text,
}
import ../rules/issued { Design, first_design, largest_design }

with test_tabs

const failure = "Your changes couldn't be saved on this device. Dismiss"

fn notices(tab: BrowserTab) -> List<Text> { tab.texts(css("#notices > *, .toast")) }

fn first_standings(tab: BrowserTab) -> List<Text> {
  tab.click("All sheets")
  texts = tab.texts(css(".sheets small"))
  tab.click("Close")
  texts[..2]
}

test "a reload keeps every ship and basin, the helm and the count" {
  set_time_limit(120s)
  tab = open_sheet(4)
  play(tab, "space right right right 2 right right right space")
  reload(tab)
  expect heights(tab) == ["8 m", "4 m"] and sluices(tab) == "2"
  expect tab.attribute("Aggregate", "aria-pressed") == "true" and is_helm_at(tab, 7, 4)
  play(tab, "down")
  expect readout(tab) == "Aggregate and Basin A are level."
  play(tab, "right right right 1")
  expect is_helm_at(tab, 10, 8) and not is_helm_at(tab, 7, 4)
  play(tab, "up space right right right 2 right right right")
  expect stamp_text(tab) == ["Approved", "3 sluices, as estimated. Nobody jumped."]
}

test "a glide counts as made, and a sheet is kept whether or not it's on the board" {
  tab = open_sheet(1)
  play(tab, "space")
  tab.click("Next sheet")
  play(tab, "right right right")
  tab.press("space")
  reload(tab)
  expect header(tab)[0] == "Sheet 2 of 12" and is_helm_at(tab, 6, 4) and sluices(tab) == "1"
  play(tab, "down")
  expect heights(tab) == ["4 m"] and readout(tab) == "Patience and Basin A are level."
  tab.click("Previous sheet")
  expect heights(tab) == ["5 m"] and is_helm_at(tab, 4, 5)
  for _ in 0..2 { tab.click("Next sheet") }
  expect heights(tab) == ["0 m", "0 m"] and tab.is_disabled("Restart")
}

test "a held fall comes back held" {
  set_time_limit(120s)
  tab = open_sheet(8)
  play(tab, "right right right f f f f f")
  wait(1s)
  reload(tab)
  wait(5s)
  expect heights(tab) == ["6 m"] and is_helm_at(tab, 5, 6)
  expect readout(tab).starts_with("Fall held;")
  if each(true, false) {
    play(tab, "space")
    expect heights(tab) == ["8.5 m"]
  } else {
    play(tab, "right")
    expect becomes_true(5s, () => readout(tab).starts_with("Patience fell 11 m"))
  }
}

test "a free fall comes back held, and its waiting orders are dropped" {
  tab = open_sheet(7)
  play(tab, "right right right")
  wait(400ms)
  expect heights(tab) == ["10 m"]
  press_quickly(tab, each("space", "f f f", "right"))
  reload(tab)
  wait(5s)
  expect heights(tab) == ["10 m"] and sluices(tab) == "0" and readout(tab).starts_with("Fall held;")
}

test "a wreck comes back wrecked, and a finished sheet at its start with its revisions" {
  set_time_limit(120s)
  first = "Rev. A Patience fell 5 m. Now supplied in two parts."
  both: List<Text> = ["Rev. B Patience fell 5 m. Hull shortened to suit.", first]
  tab = open_sheet(1)
  play(tab, "space left")
  wait(3s)
  for _ in 0..2 { reload(tab) }
  expect readout(tab).starts_with("Patience fell 5 m")
    and tab.texts(css(".revisions li")) == [first]
  play(tab, "r space left")
  wait(3s)
  play(tab, "r space")
  sail_right(tab, 8)
  expect stamp_text(tab)[0] == "Approved" and tab.texts(css(".revisions li")) == both
  reload(tab)
  expect is_helm_at(tab, 4, 0) and stamp_text(tab) == [] and sluices(tab) == "0"
  expect tab.texts(css(".revisions li")) == both
  expect first_standings(tab)[0] == "✓ Best 1, estimate 1"
}

test "moves can be undone after a reload, and an undo or a restart outlasts the next" {
  tab = open_sheet(1)
  play(tab, "space left")
  wait(3s)
  for (key, height) in [("z", "5 m"), ("r", "0 m"), ("z", "5 m"), ("z", "0 m")] {
    reload(tab)
    tab.press(key)
    expect heights(tab) == [height]
  }

  expect tab.is_disabled("Undo")
}

test "a reload ends a demonstration, but doesn't make the engineer's sluice the player's" {
  tab = open_sheet(1)
  tab.click("Ask the engineer to demonstrate")
  wait(1600ms)
  reload(tab)
  wait(5s)
  expect is_helm_at(tab, 4, 5)
  sail_right(tab, 8)
  expect stamp_text(tab) == ["Assisted", "1 sluice, 1 by the engineer."]
  expect first_standings(tab)[0] == "Estimate: 1 sluice"
}

test "a sheet whose place is unreadable, or another's, starts afresh and keeps its best" {
  set_time_limit(120s)
  tab = open_sheet(1)

  // This is all that the first version saved.
  tab.store(:local, "records", `{"last_sheet": "", "fewest_sluices": {"Order of Works": 3}}`)
  play(tab, "space")
  tab.click("Next sheet")
  play(tab, "right right right space")
  other = tab.stored(:local, "place/standard/General Arrangement") else panic("it wasn't saved")
  tab.store(:local, "place/standard/Order of Works", if each(true, false) { other } else { "\{?" })
  reload(tab)
  expect is_helm_at(tab, 3, 0) and tab.is_disabled("Undo")
  expect notices(tab) == []
  expect first_standings(tab)[1] == "✓ Best 3, estimate 2"
  play(tab, "space")
  reload(tab)
  expect heights(tab) == ["4 m"]
  tab.click("Previous sheet")
  expect heights(tab) == ["5 m"]
}

test "if a place can't be saved the usual notice says so, and it lasts for the visit" {
  tab = open_sheet(1)
  play(tab, "right")
  tab.set_storage_full(true)
  play(tab, "space right")
  expect notices(tab) == [failure]
  tab.click("Next sheet")
  play(tab, "space")
  tab.click("Previous sheet")
  expect is_helm_at(tab, 6, 5) and notices(tab) == [failure]
  tab.set_storage_full(false)
  play(tab, "right")
  reload(tab)
  expect is_helm_at(tab, 7, 5)
}

test "the notice goes when a move is saved, and doesn't return at each move once it's dismissed" {
  tab = open_sheet(1)
  tab.set_storage_full(true)
  play(tab, "right")
  expect notices(tab) == [failure]
  if each(true, false) { tab.set_storage_full(false) } else { tab.click("Dismiss") }
  play(tab, "right right")
  expect notices(tab) == []
}

fn kept_count(tab: BrowserTab) -> Int {
  tab.stored_keys(:local).count(key => key.starts_with("place/"))
}

test "a link turns to your sheet as it stood, until that's removed" {
  set_time_limit(120s)
  tab = open_office()
  copy_sheet(tab, "1. General Arrangement")
  tab.type("Title", "General Arrangement")
  tab.click("Trial")
  play(tab, "space")
  sail_right(tab, 8)
  for button in ["Issue", "Copy link"] { tab.click(button) }
  link = "/#{tab.value("Link").cut('#').1 else panic("that's no link")}"
  play(tab, "space left")
  wait(3s)
  play(tab, "r space right right")
  choose_sheet(tab, "2. Order of Works")
  tab.click("Previous sheet")
  reload(tab)
  expect header(tab)[0] == "Sheet 1 of 12" and is_helm_at(tab, 4, 0) and revision_count(tab) == 0
  tab.visit(link)
  expect header(tab)[0] == "Your sheet 1 of 1"
  expect is_helm_at(tab, 6, 5) and revision_count(tab) == 1
  remove_sheet(tab, 1)
  expect kept_count(tab) == 0
  tab.visit(link)
  for _ in 0..2 {
    expect header(tab)[0] == "Your sheet 1 of 1"
    expect is_helm_at(tab, 4, 0) and revision_count(tab) == 0
    reload(tab)
  }
}

test "sheets that differ only in a note have their own places, which follow them up the list" {
  tab = open_sheet(1)
  design = Design { ..first_design(), title: "Twin" }
  save_sheets(tab, [design, Design { ..design, notes: ["The other."] }], each(SavedForm.all))
  choose_sheet(tab, "1. Twin")
  play(tab, "space")
  tab.click("Next sheet")
  play(tab, "right")
  remove_sheet(tab, 1)
  reload(tab)
  expect header(tab)[0] == "Your sheet 1 of 1" and is_helm_at(tab, 5, 0)
}

test "a trial isn't kept, but the sheet that was left for the office is" {
  tab = open_sheet(2)
  play(tab, "space")
  enter_office(tab)
  copy_sheet(tab, "2. Order of Works")
  for _ in 0..2 {
    tab.click("Trial")
    expect is_helm_at(tab, 3, 0)
    play(tab, "right")
    reload(tab)
    expect header(tab)[1] == "Drawing office" and kept_count(tab) == 1
  }

  choose_sheet(tab, "2. Order of Works")
  expect is_helm_at(tab, 3, 4)
}

test "two tabs leave each other's boards alone, and each one's play is remembered" {
  (one, other) = (open_sheet(1), open_sheet(1))
  play(one, "space")
  expect heights(other) == ["0 m"]
  choose_sheet(other, "3. The Ships Behind")
  play(other, "space")
  expect heights(one) == ["5 m"]
  for tab in [one, other] { tab.close() }
  third = open_tab("/")
  expect heights(third) == ["6 m", "0 m"]
  choose_sheet(third, "1. General Arrangement")
  expect heights(third) == ["5 m"]
}

test "aiming, leaving and orders that do nothing aren't playing" {
  (one, other) = (open_sheet(1), open_sheet(1))
  play(one, "space")
  play(other, "up f z r c 2")
  enter_office(other)
  choose_sheet(other, "1. General Arrangement")
  expect heights(other) == ["5 m"]
}

test "a sheet is remembered from the tab that last played it, even if the other then proceeds" {
  set_time_limit(120s)
  (one, other) = (open_sheet(1), open_sheet(1))
  play(one, "space")
  sail_right(one, 8)
  play(other, "left")
  for button in ["Proceed", "Previous sheet"] { one.click(button) }
  expect is_helm_at(one, 3, 0)
}

test "two tabs that play at the same time both keep their places" {
  (one, other) = (open_sheet(1), open_sheet(3))
  for tab in [one, other] { tab.key_down("right") }
  wait(2s)
  reload(other)
  expect is_helm_at(other, 9, 0)
  choose_sheet(other, "1. General Arrangement")
  expect is_helm_at(other, 8, 0)
}

test "a place that couldn't be saved gives way to another tab's later play" {
  (one, other) = (open_sheet(1), open_sheet(1))
  one.set_storage_full(true)
  play(one, "right")
  one.set_storage_full(false)
  play(other, "space")
  expect heights(one) == ["0 m"]
  for button in ["Next sheet", "Previous sheet"] { one.click(button) }
  expect is_helm_at(one, 4, 5)
}

test "a place that couldn't be saved gives way to later play that this tab never heard of" {
  tab = open_sheet(1)
  key = "place/standard/General Arrangement"
  play(tab, "space")
  later = tab.stored(:local, key)
  play(tab, "z")
  tab.set_storage_full(true)
  play(tab, "right")
  tab.set_storage_full(false)
  tab.store(:local, key, later, is_heard: false)
  for button in ["Next sheet", "Previous sheet"] { tab.click(button) }
  expect is_helm_at(tab, 4, 5)
}

test "a tab that plays on before it hears of a removal leaves no place behind" {
  tab = open_sheet(1)
  form = each(SavedForm.all)
  save_sheets(tab, [Design { ..first_design(), title: "Mine" }], form)
  choose_sheet(tab, "1. Mine")
  for key in tab.stored_keys(:local) {
    if key.starts_with("shelf") { tab.store(:local, key, none, is_heard: false) }
  }

  play(tab, "space")
  expect kept_count(tab) == 1

  // It hears with the next change to the list.
  save_sheets(tab, [Design { ..first_design(), title: "Another" }], form)
  expect header(tab)[0] == "Sheet 1 of 12" and kept_count(tab) == 0
}

test "the largest sheet keeps its place after 20,000 moves" {
  set_time_limit(120s)
  tab = open_tab(address_of(largest_design()))
  tab.press("space")
  key = "place/issued/{json.encode(largest_design())}"
  place = tab.stored(:local, key) else panic("it wasn't saved")
  tab.store(:local, key, place.replace(`"journal":[`, `"journal":[` + `">","<",`.repeat(10_000)))
  tab.reload()
  for order in ["2", "space"] { tab.press(order) }
  tab.reload()
  expect heights(tab) == ["8.5 m", "4.25 m", "0 m", "0 m"]
  expect (tab.stored(:local, key) else "").size > 80_000
}

test "a sheet that's removed while nothing can be saved is still forgotten" {
  tab = open_page(address: address_of(first_design()))
  play(tab, "space")
  tab.set_storage_full(true)
  play(tab, "right")
  remove_sheet(tab, 1)
  tab.visit(address_of(first_design()))
  expect header(tab)[0] == "Your sheet 1 of 1" and heights(tab) == ["0 m"]
}
