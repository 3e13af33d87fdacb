import codec
import json
import test_tabs { BrowserTab, becomes_true, css, open_blank_tab, open_tab, wait }
import ./helpers/drafting { copy_sheet, draw_by_keyboard, enter_office, open_office }
import ./helpers/keyboard { play, press_by_keyboard, sail_right }
import ./helpers/listing { SavedForm, listed, remove_sheet, save_sheets }
import ./helpers/opening { load_page, open_page, open_phone, open_sheet }
import ./helpers/pressing { drag, lift_off, on_cell }
import ./helpers/reading { estimate, header, heights, readout }
import ./rules/issued { Design, first_design, short_design }
import ./rules/layout { Layout, blank, cell, span }

with test_tabs

const refusal = "This drawing failed its check."

fn address_of(design: Design) -> Text { "/#sheet={codec.base64_url(json.encode(design))}" }

fn copied_code(tab: BrowserTab) -> Text {
  link = tab.copied() else panic("nothing was copied")
  expect link.starts_with("http")
  link.cut_text("/#sheet=").1 else panic("that's no link")
}

fn open_elsewhere(code: Str) -> BrowserTab {
  open_page(address: "/#sheet={code}", browser: "a friend's")
}

test "a link carries a sheet to another browser, where it's listed once, and can be removed" {
  set_time_limit(240s)
  (title, note) = ("Gravel & <b>Größe</b> #2?", `100% "level" + dry`)
  author = open_office()
  copy_sheet(author, "8. Low Bridge")
  author.type("Title", title)
  author.type("Note 1", note)
  author.click("Trial")
  play(author, "right right right f f f f f")
  wait(1s)
  play(author, "space")
  sail_right(author, 6)
  wait(2s)
  sail_right(author, 3)
  author.click("Issue")
  author.click("Copy link")

  tab = open_elsewhere(copied_code(author))
  expect header(tab) == ["Your sheet 1 of 1", title] and tab.texts(css("aside li")) == [note]
  tab.click("Ask the engineer to demonstrate")
  expect becomes_true(10s, () => heights(tab) == ["6 m"])
  expect readout(tab).starts_with("The engineer has the helm. Meet at 8.5 m")
  expect becomes_true(3s, () => heights(tab) == ["8.5 m"])
  expect becomes_true(10s, () => tab.is_visible("Demonstrated"))
  tab.visit("/#sheet={copied_code(author)}")
  expect listed(tab) == ["1. {title}", "Estimate: 1 sluice"]
  remove_sheet(tab, 1)
  tab.reload()
  expect listed(tab) == []
}

test "a spoiled link is refused and changes nothing" {
  set_time_limit(120s)
  (design, whole) = (first_design(), address_of(first_design()))
  tab = open_page(
    address: each(
      whole[..whole.size / 2],
      address_of(Design { ..design, method: "@A>>>>>>>>" }),
      address_of(Design { ..design, method: "@A>>>>>>>>>>" }),
      address_of(Design { ..design, layout: Layout { ..design.layout, ships: [cell(9, 0)] } }),
      "/#sheet=",
      "/#sheet=%E0%A4%A",
    )
  )
  expect tab.is_visible(refusal) and listed(tab) == [] and tab.stored_keys(:local) == []
  play(tab, "space")
  sail_right(tab, 8)
  expect tab.is_visible("Approved")
}

test "a link that's pasted into an open page is checked there" {
  tab = open_sheet(2)
  play(tab, "space")
  for _ in 0..2 { tab.visit("/#sheet=nonsense") }
  expect tab.count(css(".toast")) == 1 and tab.is_visible(refusal) and heights(tab) == ["4 m"]
  enter_office(tab)
  tab.click("All sheets")
  tab.visit(address_of(short_design("Pasted")))
  expect header(tab) == ["Your sheet 1 of 1", "Pasted"] and tab.address() == "/"
  expect tab.count(css("dialog")) == 0 and not tab.is_visible(refusal)
}

test "the register copies each sheet's link, and shows it" {
  tab = open_sheet(1)
  save_sheets(tab, [short_design("One"), short_design("Two")], each(SavedForm.all))
  tab.click("All sheets")
  tab.click(css(".yours > :nth-child(2) button", text: "Copy link"))
  expect sheet_in(copied_code(tab))?.design == short_design("Two")
  expect tab.is_visible("Link copied.") and tab.copied() == tab.value("Link")
}

// This is at every limit, and most of its cells are blocks of their own.
fn largest_design() -> Design {
  ground = List.filled_by(18, row => "..." + (if row % 2 == 0 { "#" } else { "=" }).repeat(13))
  ships = [cell(1, 0)] + List.filled(3, cell(3, 0))
  layout = Layout { ground, ships, basins: List.filled(6, span(1, 3, 17)), harbor: span(3, 3, 0) }
  notes = List.filled(3, "🚢".repeat(120))
  Design { title: "🚢".repeat(30), notes, layout, method: "><".repeat(499) + ">>" }
}

test "the largest sheet opens from its link, and outlasts a reload" {
  tab = open_tab(address_of(largest_design()))
  tab.reload()
  tab.click("Copy link")
  expect sheet_in(copied_code(tab))?.design == largest_design()
}

test "the largest sheet keeps its place after 20,000 moves" {
  set_time_limit(120s)
  tab = open_tab(address_of(largest_design()))
  tab.press("space")
  key = "place/issued/{json.encode(largest_design())}"
  place = tab.stored(:local, key) else panic("it wasn't saved")
  tab.store(:local, key, place.replace(`"journal":[`, `"journal":[` + `">","<",`.repeat(10_000)))
  tab.reload()
  for order in ["2", "space"] { tab.press(order) }
  tab.reload()
  expect heights(tab) == ["8.5 m", "4.25 m", "0 m", "0 m"]
  expect (tab.stored(:local, key) else "").size > 80_000
}

test "a sheet that's removed while nothing can be saved is still forgotten" {
  tab = open_page(address: address_of(first_design()))
  play(tab, "space")
  tab.set_storage_full(true)
  play(tab, "right")
  remove_sheet(tab, 1)
  tab.visit(address_of(first_design()))
  expect header(tab)[0] == "Your sheet 1 of 1" and heights(tab) == ["0 m"]
}

type Change = add(title: Text) | finish(number: Int) | remove(number: Int)

// Has a sheet that an earlier version saved, and one from a link.
fn open_with_two_sheets(browser: Str) -> BrowserTab {
  tab = open_blank_tab(browser: browser)
  save_sheets(tab, [short_design("Old")], :old_list)
  load_page(tab, address: address_of(short_design("New")))
  tab
}

// Returns what the change wrote to the browser's storage.
fn writes_of(tab: BrowserTab, change: Change) -> List<(Text, Text?)> {
  before = Map.of(tab.stored_keys(:local), key => (key, tab.stored(:local, key) else ""))
  match change {
    :add(title) => tab.visit(address_of(short_design(title)))
    :finish(number) => {
      if number == 1 { tab.click("Previous sheet") }
      play(tab, "right")
    }
    :remove(number) => remove_sheet(tab, number)
  }

  keys = before.keys() + tab.stored_keys(:local)
  keys.map(key => (key, tab.stored(:local, key))).filter(((key, text)) => before.get(key) != text)
}

// Two tabs that act at the same moment both start from what was saved before, and for each key,
// either one's write may be the one that lasts. Here each is in a browser of its own, and then gets
// the other's writes on top of its own.
test "changes to the list at the same moment all take effect, alike in both tabs" {
  set_time_limit(120s)
  (first, second, expected) = each(
    (Change.add("B"), Change.add("A"), "Old, New, A, B"),
    (Change.add("A"), Change.add("A"), "Old, New, A"),
    (Change.add("A"), Change.finish(1), "Old ✓, New, A"),
    (Change.add("A"), Change.finish(2), "Old, New ✓, A"),
    (Change.add("A"), Change.remove(1), "New, A"),
    (Change.add("A"), Change.remove(2), "Old, A"),
    (Change.finish(1), Change.remove(1), "New"),
    (Change.finish(2), Change.remove(2), "Old"),
  )
  (one, other) = (open_with_two_sheets("one"), open_with_two_sheets("other"))
  (first_writes, second_writes) = (writes_of(one, first), writes_of(other, second))
  for (key, text) in second_writes { one.store(:local, key, text) }
  for (key, text) in first_writes { other.store(:local, key, text) }
  for tab in [one, other] { expect summary(tab) == expected }
}

test "a sheet that an earlier version saved stays removed, even while nothing can be saved" {
  tab = open_with_two_sheets("tab")
  tab.set_storage_full(true)
  remove_sheet(tab, 1)
  tab.visit(address_of(short_design("A")))
  expect summary(tab) == "New, A"
  tab.set_storage_full(false)
  tab.visit(address_of(short_design("B")))
  expect not tab.screen().contains("be saved")
  tab.reload()
  expect summary(tab) == "New, A, B"
}

// The titles of the player's own sheets, with a tick on those that have a best.
fn summary(tab: BrowserTab) -> Text {
  texts = listed(tab)
  List
    .filled_by(texts.size / 2, at => {
      texts[2 * at][3..] + (if texts[2 * at + 1].starts_with("✓") { " ✓" } else { "" })
    })
    .join(", ")
}

fn expect_ship_in_basin(author: BrowserTab) {
  layout = sheet_in(copied_code(author))?.design.layout else panic("the link was refused")
  expect layout.ships == [cell(2, 5)] and layout.basins == [span(1, 4, 5)]
  expect layout.harbor == span(6, 7, 3) and layout.ground.count(it => it == "....####........") == 3
  tab = open_elsewhere(copied_code(author))
  play(tab, "right right")
  expect estimate(tab) == "0" and heights(tab) == ["5 m"]
}

test "a sheet is drawn, checked, issued and shared by keyboard alone" {
  set_time_limit(120s)
  tab = open_sheet(1)
  draw_by_keyboard(tab)
  press_by_keyboard(tab, "Trial")
  for _ in 0..4 {
    tab.press("right")
    wait(1s)
  }

  for button in ["Issue", "Copy link"] { press_by_keyboard(tab, button) }
  expect_ship_in_basin(tab)
}

test "a sheet is drawn, checked, issued and shared by touch, on a phone" {
  set_time_limit(120s)
  tab = open_phone()
  for button in ["All sheets", "Drawing office"] { tab.tap(button) }
  for (tool, from, to) in [
    ("Basin", (1, 5), (4, 5)),
    ("Ship", (2, 5), (2, 5)),
    ("Rock", (5, 0), (8, 2)),
    ("Harbor", (6, 3), (7, 3)),
  ] {
    tab.tap(tool)
    drag(tab, on_cell(tab, from), on_cell(tab, to), :finger(1))
    lift_off(tab, :finger(1))
  }

  expect not tab.overflows_horizontally(css("html"))
  tab.tap("Trial")
  for _ in 0..4 {
    tab.tap("Sail right")
    wait(1s)
  }

  expect not tab.overflows_horizontally(css(".stamp"))
  for button in ["Issue", "Copy link"] { tab.tap(button) }
  expect_ship_in_basin(tab)
}

test "a linked sheet whose saved method is spoiled is left out, and the others close up" {
  layout = Layout { ..blank, ships: [cell(1, 0)], harbor: span(3, 3, 0) }
  designs = ["One", "Two", "Three"].map(title => Design { title, notes: [], layout, method: ">>" })
  tab = open_sheet(1)
  for design in designs { tab.visit(address_of(design)) }
  key = "shelf/rank/{json.encode(designs[1])}"
  expect tab.stored(:local, key) == "2"
  tab.store(:local, key, none, is_heard: false)
  tab.store(:local, key.replace(`">>"`, `"<"`), "2", is_heard: false)
  tab.reload()
  expect listed(tab) == ["1. One", "Estimate: 0 sluices", "2. Three", "Estimate: 0 sluices"]
  expect header(tab) == ["Your sheet 2 of 2", "Three"]
}
