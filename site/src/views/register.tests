import json
import test_tabs { becomes_true, css, open_tab, wait }
import ../helpers/drafting { copy_sheet, draw, enter_office, open_draft, open_office, saved_layout }
import ../helpers/keyboard { across, play, sail_right }
import ../helpers/listing { SavedForm, listed, remove_sheet, save_sheets }
import ../helpers/opening { choose_sheet, open_sheet }
import ../helpers/reading { estimate, header, heights, readout, revision_count, stamp_text }
import ../rules/issued { first_design, short_design }
import ../rules/stroke { first_layout }

with test_tabs

test "the register shows what's approved, and opens any sheet" {
  tab = open_sheet(1)
  play(tab, "space {across}")
  tab.click("All sheets")
  expect tab.is_visible("Drawing register: 1 of 12 approved")
  expect tab.texts(css(".sheets small"))[..2] == ["✓ Best 1, estimate 1", "Estimate: 2 sluices"]
  tab.click(css(".sheets b", text: "12. The Summit"))
  expect heights(tab) == ["4 m", "0 m", "0 m", "0 m"]
}

test "a look at the register doesn't disturb the sheet in hand" {
  tab = open_sheet(2)
  play(tab, "space")
  tab.click("All sheets")
  play(tab, "r")
  tab.click(css(".sheets b", text: "2. Order of Works"))
  expect heights(tab) == ["4 m"]
}

test "an issued sheet has only the moves that stood, and its own stamps and best" {
  set_time_limit(240s)
  tab = open_draft(first_layout())
  expect tab.is_disabled("Issue")
  tab.click("Trial")
  play(tab, "space left")
  wait(3s)
  expect readout(tab).starts_with("Patience fell 4 m")
  play(tab, "z z space right r z")
  sail_right(tab, 8)
  tab.click("To the office")
  tab.type("Title", "General Arrangement")
  tab.click("Issue")
  expect header(tab) == ["Your sheet 1 of 1", "General Arrangement"]
  expect estimate(tab) == "1" and revision_count(tab) == 0
  expect listed(tab) == ["1. General Arrangement", "Estimate: 1 sluice"]
  expect tab.stored(:local, "shelf/rank/{json.encode(first_design())}") == "1"

  tab.click("Ask the engineer to demonstrate")
  expect becomes_true(10s, () => tab.is_visible("Demonstrated"))
  play(tab, "z right")
  expect stamp_text(tab)[0] == "Assisted" and tab.texts(css(".stamp button")) == ["Your turn"]
  tab.click("Your turn")
  play(tab, "space")
  sail_right(tab, 9)
  expect stamp_text(tab)[0] == "Approved"
  tab.reload()
  expect header(tab)[0] == "Your sheet 1 of 1" and listed(tab)[1] == "✓ Best 1, estimate 1"
  tab.click("All sheets")
  expect tab.is_visible("Drawing register: 0 of 12 approved")
  expect tab.texts(css(".sheets small"))[0] == "Estimate: 1 sluice"
}

test "a changed copy of a sheet is issued, and neither follows the draft" {
  set_time_limit(120s)
  tab = open_office()
  copy_sheet(tab, "4. Gravel")
  draw(tab, "Erase", (7, 0), (7, 0))
  layout = saved_layout(tab)
  tab.click("Trial")
  expect tab.texts(css(".convoy b")) == ["1 Patience"]
  play(tab, "right right right space")
  sail_right(tab, 4)

  // The fourth sail begins a fall, which has to play out.
  wait(1s)
  sail_right(tab, 2)
  for _ in 0..2 {
    tab.click("Issue")
    enter_office(tab)
  }

  tab.click("Clear")
  expect listed(tab) == ["1. Untitled", "Estimate: 1 sluice"]
  copy_sheet(tab, "Your sheet 1. Untitled")
  expect saved_layout(tab) == layout
  choose_sheet(tab, "4. Gravel")
  expect heights(tab) == ["0 m", "0 m"] and estimate(tab) == "3"
}

test "Previous sheet, Next sheet and Proceed stay within your sheets, or within the twelve" {
  tab = open_sheet(1)
  save_sheets(tab, ["One", "Two", "Three"].map(title => short_design(title)), each(SavedForm.all))
  choose_sheet(tab, "12. The Summit")
  expect tab.is_disabled("Next sheet")
  choose_sheet(tab, "2. Two")
  play(tab, "right enter")
  expect header(tab) == ["Your sheet 3 of 3", "Three"] and tab.is_disabled("Next sheet")
  play(tab, "right enter")
  expect header(tab) == ["Your sheet 1 of 3", "One"] and tab.is_disabled("Previous sheet")
  play(tab, "right enter")
  tab.click("Next sheet")
  play(tab, "right")
  expect stamp_text(tab)[2].starts_with("That completes your sheets.")
  tab.click("Previous sheet")
  expect header(tab)[1] == "Two"
}

test "a sheet is removed only after confirmation, and takes just its own best with it" {
  tab = open_sheet(3)
  save_sheets(tab, ["One", "Two", "Three"].map(title => short_design(title)), each(SavedForm.all))
  choose_sheet(tab, "1. One")
  play(tab, "right enter right")
  remove_sheet(tab, 1, answer: "Cancel")
  expect header(tab) == ["Your sheet 2 of 3", "Two"]
  remove_sheet(tab, 1)
  expect header(tab) == ["Your sheet 1 of 2", "Two"] and tab.is_visible("Approved")
  tab.reload()
  expect listed(tab) == ["1. Two", "✓ Best 0, estimate 0", "2. Three", "Estimate: 0 sluices"]
  remove_sheet(tab, 1)
  expect header(tab)[0] == "Sheet 3 of 12" and heights(tab) == ["0 m", "0 m"]
}

test "a sheet that's removed and issued again has no best, and nothing to undo" {
  tab = open_draft(short_design("").layout)
  for button in ["Trial", "Issue"] {
    tab.click(button)
    play(tab, "right")
  }

  enter_office(tab)
  remove_sheet(tab, 1)
  tab.click("Issue")
  expect tab.is_disabled("Undo") and listed(tab) == ["1. Untitled", "Estimate: 0 sluices"]
}

test "two tabs share their sheets, even while one is asking about a removal" {
  one = open_sheet(1)
  save_sheets(one, ["One", "Two", "Three"].map(title => short_design(title)), each(SavedForm.all))
  other = open_tab("/")
  choose_sheet(one, "1. One")
  one.click("All sheets")
  one.click(css(".yours > :nth-child(2) button", text: "Remove"))
  choose_sheet(other, "3. Three")
  play(other, "right")
  remove_sheet(other, 1)
  one.click(css("dialog.confirm button", text: "Remove"))
  one.click("Close")
  expect header(one)[0] == "Sheet 1 of 12"
  for tab in [one, other] { expect listed(tab) == ["1. Three", "✓ Best 0, estimate 0"] }
}
