import test_tabs { BrowserTab, becomes_true, css, wait }
import ../helpers/keyboard { across, play }
import ../helpers/opening { open_sheet }
import ../helpers/reading { heights, readout, stamp_text }
import ../rules/method { moves_of }
import ../rules/names { name_of }
import ../rules/plan { read_plan }
import ../rules/twelve { Standard, the_twelve }

with test_tabs

fn watch_to_the_end(tab: BrowserTab) {
  tab.click("Ask the engineer to demonstrate")
  expect becomes_true(60s, () => tab.is_visible("Demonstrated"))
}

fn take_over_in_first_glide(tab: BrowserTab) {
  tab.click("Ask the engineer to demonstrate")
  expect becomes_true(5s, () => readout(tab) == "The sluice is open. Kindly stand by.")
  tab.click("Take over from here")
  wait(1500ms)
}

test "repeating the engineer's last move earns no approval" {
  tab = open_sheet(1)
  watch_to_the_end(tab)
  play(tab, "z right")
  expect stamp_text(tab) == ["Assisted", "1 sluice, 1 by the engineer."]
  tab.click("Your turn")
  expect heights(tab) == ["0 m"]
  tab.click("All sheets")
  expect tab.is_visible("Drawing register: 0 of 12 approved")
}

test "an assisted finish gives the engineer's share, and leads on without setting a best" {
  tab = open_sheet(2)
  take_over_in_first_glide(tab)
  expect heights(tab) == ["4 m"]
  play(tab, "right right right right right space right right")
  expect stamp_text(tab) == ["Assisted", "2 sluices, 1 by the engineer."]
    and tab.is_focused("Proceed")
  tab.click("Proceed")
  expect tab.is_visible("Sheet 3 of 12")
  tab.click("All sheets")
  expect tab.texts(css(".sheets small"))[1] == "Estimate: 2 sluices"
}

test "the engineer's share comes back with an undone restart, and goes with an undone sluice" {
  tab = open_sheet(1)
  take_over_in_first_glide(tab)
  play(tab, "r z {across}")
  expect stamp_text(tab) == ["Assisted", "1 sluice, 1 by the engineer."]
  play(tab, "z z z z z z z z z")
  expect heights(tab) == ["0 m"] and tab.is_disabled("Undo")
  play(tab, "space {across}")
  expect tab.is_visible("Approved")
  tab.click("All sheets")
  expect tab.texts(css(".sheets small"))[0] == "✓ Best 1, estimate 1"
}

test "neither the engineer's sailing nor a sluice that was restarted away counts against a finish" {
  tab = open_sheet(2)
  take_over_in_first_glide(tab)
  tab.click("Ask the engineer to demonstrate")
  wait(1500ms)
  play(tab, "space right right right right right space right right")
  expect stamp_text(tab) == ["Approved", "2 sluices, as estimated. Nobody jumped."]
}

// Saves a best of 99 for each of the first sheets.
fn save_bests(tab: BrowserTab, count: Size) {
  bests = the_twelve[..count].map(sheet => "\"{sheet.title}\": 99").join(", ")
  tab.store(:local, "records", `{"fewest_sluices": {` + bests + "}}")
}

test "the last sheet's assisted finish leads to another that was skipped, and changes no best" {
  set_time_limit(120s)
  tab = open_sheet(12)
  watch_to_the_end(tab)
  save_bests(tab, 12)
  saved = tab.stored(:local, "records")
  play(tab, "z right")
  expect tab.stored(:local, "records") == saved
  for approved in [12, 11] {
    save_bests(tab, approved)
    expect stamp_text(tab) == ["Assisted", "11 sluices, 11 by the engineer."]
    expect tab.texts(css(".stamp button")) == ["Your turn"] and tab.is_focused("Your turn")
  }

  save_bests(tab, 10)
  tab.click("Proceed")
  expect tab.is_visible("Sheet 11 of 12")
}

test "the stamp's buttons fit inside it on a phone" {
  tab = open_sheet(1)
  tab.resize(360, 740)
  watch_to_the_end(tab)
  play(tab, "z right")
  expect tab.is_visible("Proceed") and not tab.overflows_horizontally(css(".stamp"))
}

// Makes a method's moves by the keys. A fall is left to play out, so it can't hold one.
fn follow_method(tab: BrowserTab, sheet: Standard) {
  start = read_plan(sheet.plan)
  for move in moves_of(sheet) {
    match move {
      :take_helm(ship) => play(tab, "{ship + 1}")
      :sail(heading) => play(tab, heading.name)
      :sink => wait(1s)
      :open_sluice(partner) => {
        while not readout(tab).contains(", {name_of(start, partner)} ") { tab.press("up") }
        play(tab, "space")
      }
    }
  }
}

test "the twelfth approval completes the set, and leads nowhere" {
  set_time_limit(240s)
  tab = open_sheet(12)
  save_bests(tab, 11)
  follow_method(tab, the_twelve[11])
  expect stamp_text(tab) == [
    "Approved",
    "11 sluices, as estimated. Nobody jumped.",
    "That completes the set. The Board now asks for the gravel to be brought back down.",
  ]
  expect tab.count(css(".stamp button")) == 0
  tab.click("All sheets")
  expect tab.is_visible("Drawing register: 12 of 12 approved")
}

test "a finished sheet is stamped, and the stamp leads to the next, which is remembered" {
  tab = open_sheet(1)
  play(tab, "space {across}")
  expect tab.is_visible("Approved") and tab.is_visible("1 sluice, as estimated. Nobody jumped.")
  play(tab, each("enter", "space"))
  expect tab.is_visible("Order of Works") and heights(tab) == ["0 m"]
  tab.reload()
  expect tab.is_visible("Order of Works")
}

test "the finishing move can be undone" {
  tab = open_sheet(1)
  play(tab, "space {across} z")
  expect not tab.is_visible("Approved")
  play(tab, "right")
  expect tab.is_visible("Approved")
}

test "the leader fetches up the gravel, and the sheet waits for both" {
  tab = open_sheet(4)
  play(tab, "space right right right 2 right right right space right right right")
  expect heights(tab) == ["8 m", "4 m"]
  play(tab, "1 down")
  expect readout(tab) == "Meet at 6 m: Patience down 2 m, Aggregate up 2 m."
  play(tab, "space right right right")
  expect tab.texts(css(".convoy i")) == ["✓ berthed", "gravel"] and not tab.is_visible("Approved")
  play(tab, "c right right right")
  expect tab.is_visible("3 sluices, as estimated. Nobody jumped.")
}

test "the engineer finishes a sheet, but that earns no approval" {
  tab = open_sheet(1)
  tab.click("Ask the engineer to demonstrate")
  wait(5s)
  expect tab.is_visible("Demonstrated") and heights(tab) == ["5 m"]
  tab.click("Your turn")
  expect heights(tab) == ["0 m"]
  tab.click("All sheets")
  expect tab.is_visible("Drawing register: 0 of 12 approved")
}

test "a player's own finish is still approved after a demonstration is undone" {
  tab = open_sheet(1)
  play(tab, "space {across}")
  tab.click("Ask the engineer to demonstrate")
  wait(5s)
  play(tab, "z z z z z z z z z z")
  expect tab.is_visible("Approved")
}

test "each finish keeps its own stamp, whoever has finished the sheet since" {
  set_time_limit(120s)
  tab = open_sheet(1)

  // Each kind follows itself, and the other.
  stamps = ["Approved", "Approved", "Demonstrated", "Demonstrated", "Approved"]
  for stamp in stamps {
    if stamp == "Demonstrated" {
      tab.click("Ask the engineer to demonstrate")
    } else {
      play(tab, "r space")
      for _ in 0..8 { tab.press("right") }
    }

    expect becomes_true(5s, () => tab.texts(css(".stamp h2")) == [stamp])
  }

  for stamp in reverse stamps {
    expect tab.texts(css(".stamp h2")) == [stamp]

    // Each finish took a restart, a sluice and eight lengths.
    for _ in 0..10 { tab.press("z") }
    wait(500ms)
  }
}
