import test_tabs { css, wait }
import ../drafting { choose_sheet, draw, enter_office, open_draft, open_office, saved_layout }
import ../helpers { heights, open_sheet, play, readout, revision_count }
import ../rules/stroke { first_layout }

with test_tabs

test "a trial is refused until there's a ship, a harbor and somewhere to go" {
  set_time_limit(120s)
  tab = open_office()
  for (reason, tool, from, to) in [
    ("There is no ship.", "Ship", (4, 0), (4, 0)),
    ("There is no harbor.", "Harbor", (3, 0), (5, 0)),
    ("The convoy is already berthed.", "Rock", (9, 0), (16, 3)),
  ] {
    tab.click("Trial")
    expect readout(tab).starts_with("Trial refused. {reason}")
    draw(tab, tool, from, to)
  }

  draw(tab, "Harbor", (13, 4), (15, 4))
  draw(tab, "Basin", (8, 8), (4, 6))
  expect saved_layout(tab) == first_layout()
  tab.click("Trial")
  expect readout(tab) == "Meet at 4 m: Patience up 4 m, Basin A down 4 m."
}

test "a trial is marked Draft, with no estimate, demonstration or neighbors" {
  tab = open_draft(first_layout())
  for note in ["Note 1", "Note 3"] { tab.type(note, "Mind the step.") }
  tab.click("Trial")
  expect tab.texts(css("nav h2 > *")) == ["Draft", "Untitled"]
  expect tab.texts(css("aside .notes li")) == ["Mind the step.", "Mind the step."]
  expect tab.texts(css(".title-block dt")) == ["Client", "Sluices", "Rated drop"]
  expect tab.texts(css("aside .notes button")) == ["Back to the office"]
  expect tab.is_disabled("Previous sheet") and tab.is_disabled("Next sheet")
}

test "each trial begins afresh, and leaves the sheet that was on the board as it stood" {
  tab = open_sheet(1)
  play(tab, "space")
  enter_office(tab)
  tab.click("Copy sheet")
  for _ in 0..2 {
    tab.click("Trial")
    expect heights(tab) == ["0 m"] and revision_count(tab) == 0 and tab.is_disabled("Undo")
    play(tab, "space left")
    wait(3s)
    expect revision_count(tab) == 1
    tab.click("Back to the office")
  }

  choose_sheet(tab, "1. General Arrangement")
  expect heights(tab) == ["5 m"] and revision_count(tab) == 0
}
