import test_tabs { css, wait }
import ../helpers/drafting { draw, enter_office, is_checked, open_draft, open_office, saved_layout }
import ../helpers/keyboard { play, press_quickly, sail_right }
import ../helpers/opening { choose_sheet, open_sheet }
import ../helpers/reading { heights, is_inked, readout, revision_count, stamp_text }
import ../rules/stroke { drawn, first_layout, stroke }

with test_tabs

test "a trial is refused until there's a ship, a harbor and somewhere to go" {
  set_time_limit(120s)
  tab = open_office()
  for (reason, tool, from, to) in [
    ("There is no ship.", "Ship", (4, 0), (4, 0)),
    ("There is no harbor.", "Harbor", (3, 0), (5, 0)),
    ("The convoy is already berthed.", "Rock", (9, 0), (16, 3)),
  ] {
    tab.click("Trial")
    expect readout(tab).starts_with("Trial refused. {reason}")
    draw(tab, tool, from, to)
  }

  draw(tab, "Harbor", (13, 4), (15, 4))
  draw(tab, "Basin", (8, 8), (4, 6))
  expect saved_layout(tab) == first_layout()
  tab.click("Trial")
  expect readout(tab) == "Meet at 4 m: Patience up 4 m, Basin A down 4 m."
}

test "a trial is marked Draft, with no estimate, demonstration or neighbors" {
  tab = open_draft(first_layout())
  for note in ["Note 1", "Note 3"] { tab.type(note, "Mind the step.") }
  tab.click("Trial")
  expect tab.texts(css("nav h2 > *")) == ["Draft", "Untitled"]
  expect tab.texts(css("aside .notes li")) == ["Mind the step.", "Mind the step."]
  expect tab.texts(css(".title-block dt")) == ["Client", "Sluices", "Rated drop"]
  expect tab.texts(css("aside .notes button")) == ["Back to the office"]
  expect tab.is_disabled("Previous sheet") and tab.is_disabled("Next sheet")
}

test "each trial begins afresh, and leaves the sheet that was on the board as it stood" {
  tab = open_sheet(1)
  play(tab, "space")
  enter_office(tab)
  tab.click("Copy sheet")
  for _ in 0..2 {
    tab.click("Trial")
    expect heights(tab) == ["0 m"] and revision_count(tab) == 0 and tab.is_disabled("Undo")
    play(tab, "space left")
    wait(3s)
    expect revision_count(tab) == 1
    tab.click("Back to the office")
  }

  choose_sheet(tab, "1. General Arrangement")
  expect heights(tab) == ["5 m"] and revision_count(tab) == 0
}

test "a check comes and goes with its layout, and outlasts a new title and a reload" {
  set_time_limit(120s)
  tab = open_draft(first_layout())
  expect not is_checked(tab)
  tab.click("Trial")
  play(tab, "space")
  sail_right(tab, 9)
  expect stamp_text(tab) == ["Checked", "1 sluice in 10 moves. The engineer adopts your method."]
  tab.press("enter")
  for is_cleared in [false, true] {
    expect is_checked(tab) and saved_layout(tab) == first_layout()
    if is_cleared { tab.click("Clear") } else { draw(tab, "Erase", (6, 8), (6, 8)) }
    expect not is_checked(tab) and saved_layout(tab).basins == []
    tab.click("Undo")
  }

  tab.type("Title", "fizz 1 crew")
  tab.reload()
  expect is_checked(tab) and saved_layout(tab) == first_layout()
  expect tab.value("Title") == "fizz 1 crew"
}

test "a drawn bridge stops a sluice in a trial" {
  tab = open_draft(first_layout())
  draw(tab, "Bridge", (4, 2), (4, 2))
  tab.click("Trial")
  play(tab, "space")
  expect heights(tab) == ["0 m"]
  play(tab, "right space")
  sail_right(tab, 8)
  expect tab.is_visible("Checked")
}

test "undoing back to an earlier finish makes that one the method" {
  tab = open_draft(drawn([stroke(:ship, (2, 0), (2, 0)), stroke(:harbor, (3, 0), (3, 0))]))
  tab.click("Trial")
  for (keys, method) in [("left right right", "<>>"), ("r right", ">"), ("z z", "<>>")] {
    play(tab, keys)
    expect tab.is_visible("Checked")
    expect (tab.stored(:local, "draft") else "").contains("\"method\":\"{method}\"")
  }
}

test "a finish of over 1,000 moves checks nothing, and says why" {
  set_time_limit(240s)
  ships = [stroke(:ship, (2, 0), (2, 0)), stroke(:ship, (3, 0), (3, 0))]
  tab = open_draft(drawn(ships + [stroke(:harbor, (3, 0), (3, 0))]))
  tab.click("Trial")
  press_quickly(tab, "c ".repeat(1000) + "right")
  wait(1s)
  expect stamp_text(tab) == ["Not checked", "That took 1,001 moves. A method has 1,000 at most."]
  tab.click("To the office")
  expect not is_checked(tab)
}

test "a harbor at the top of the sheet shows its flag, and a ship there the mark of its helm" {
  set_time_limit(120s)
  height = each(16, 17)
  tab = open_office()
  for (tool, from, to) in [
    ("Basin", (2, height), (9, height)),
    ("Ship", (2, height), (2, height)),
    ("Harbor", (7, height), (9, height)),
    ("Basin", (4, 6), (6, 6)),
    ("Basin", (4, 6), (6, 6)),
  ] {
    draw(tab, tool, from, to)
  }

  tab.click("Trial")
  wait(200ms)
  expect is_inked(tab, 6.2, 18.08) and is_inked(tab, 1.5, if height == 17 { 18.22 } else { 17.55 })
  sail_right(tab, 5)
  expect stamp_text(tab)[0] == "Checked"
}
