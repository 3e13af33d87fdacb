import test_tabs { BrowserTab, becomes_true, css, open_tab, wait }
import ./helpers/drafting { copy_sheet, draw_by_keyboard, enter_office, open_office }
import ./helpers/keyboard { play, press_by_keyboard, sail_right }
import ./helpers/listing { SavedForm, address_of, listed, remove_sheet, save_sheets }
import ./helpers/opening { open_page, open_phone, open_sheet }
import ./helpers/pressing { drag, lift_off, on_cell }
import ./helpers/reading { estimate, header, heights, readout }
import ./rules/issued { Design, first_design, largest_design, short_design }
import ./rules/layout { Layout, cell, span }

with test_tabs

const refusal = "This drawing failed its check."

fn copied_code(tab: BrowserTab) -> Text {
  link = tab.copied() else panic("nothing was copied")
  expect link.starts_with("http")
  link.cut_text("/#sheet=").1 else panic("that's no link")
}

fn open_elsewhere(code: Str) -> BrowserTab {
  open_page(address: "/#sheet={code}", browser: "a friend's")
}

test "a link carries a sheet to another browser, where it's listed once, and can be removed" {
  set_time_limit(240s)
  (title, note) = ("Gravel & <b>Größe</b> #2?", `100% "level" + dry`)
  author = open_office()
  copy_sheet(author, "8. Low Bridge")
  author.type("Title", title)
  author.type("Note 1", note)
  author.click("Trial")
  play(author, "right right right f f f f f")
  wait(1s)
  play(author, "space")
  sail_right(author, 6)
  wait(2s)
  sail_right(author, 3)
  author.click("Issue")
  author.click("Copy link")

  tab = open_elsewhere(copied_code(author))
  expect header(tab) == ["Your sheet 1 of 1", title] and tab.texts(css("aside li")) == [note]
  tab.click("Ask the engineer to demonstrate")
  expect becomes_true(10s, () => heights(tab) == ["6 m"])
  expect readout(tab).starts_with("The engineer has the helm. Meet at 8.5 m")
  expect becomes_true(3s, () => heights(tab) == ["8.5 m"])
  expect becomes_true(10s, () => tab.is_visible("Demonstrated"))
  tab.visit("/#sheet={copied_code(author)}")
  expect listed(tab) == ["1. {title}", "Estimate: 1 sluice"]
  remove_sheet(tab, 1)
  tab.reload()
  expect listed(tab) == []
}

test "a spoiled link is refused and changes nothing" {
  set_time_limit(120s)
  (design, whole) = (first_design(), address_of(first_design()))
  tab = open_page(
    address: each(
      whole[..whole.size / 2],
      address_of(Design { ..design, method: "@A>>>>>>>>" }),
      address_of(Design { ..design, method: "@A>>>>>>>>>>" }),
      address_of(Design { ..design, layout: Layout { ..design.layout, ships: [cell(9, 0)] } }),
      "/#sheet=",
      "/#sheet=%E0%A4%A",
    )
  )
  expect tab.is_visible(refusal) and listed(tab) == [] and tab.stored_keys(:local) == []
  play(tab, "space")
  sail_right(tab, 8)
  expect tab.is_visible("Approved")
}

test "a link that's pasted into an open page is checked there" {
  tab = open_sheet(2)
  play(tab, "space")
  for _ in 0..2 { tab.visit("/#sheet=nonsense") }
  expect tab.count(css(".toast")) == 1 and tab.is_visible(refusal) and heights(tab) == ["4 m"]
  enter_office(tab)
  tab.click("All sheets")
  tab.visit(address_of(short_design("Pasted")))
  expect header(tab) == ["Your sheet 1 of 1", "Pasted"] and tab.address() == "/"
  expect tab.count(css("dialog")) == 0 and not tab.is_visible(refusal)
}

test "the register copies each sheet's link, and shows it" {
  tab = open_sheet(1)
  save_sheets(tab, [short_design("One"), short_design("Two")], each(SavedForm.all))
  tab.click("All sheets")
  tab.click(css(".yours > :nth-child(2) button", text: "Copy link"))
  expect sheet_in(copied_code(tab))?.design == short_design("Two")
  expect tab.is_visible("Link copied.") and tab.copied() == tab.value("Link")
}

test "the largest sheet opens from its link, and outlasts a reload" {
  tab = open_tab(address_of(largest_design()))
  tab.reload()
  tab.click("Copy link")
  expect sheet_in(copied_code(tab))?.design == largest_design()
}

fn expect_ship_in_basin(author: BrowserTab) {
  layout = sheet_in(copied_code(author))?.design.layout else panic("the link was refused")
  expect layout.ships == [cell(2, 5)] and layout.basins == [span(1, 4, 5)]
  expect layout.harbor == span(6, 7, 3) and layout.ground.count(it => it == "....####........") == 3
  tab = open_elsewhere(copied_code(author))
  play(tab, "right right")
  expect estimate(tab) == "0" and heights(tab) == ["5 m"]
}

test "a sheet is drawn, checked, issued and shared by keyboard alone" {
  set_time_limit(120s)
  tab = open_sheet(1)
  draw_by_keyboard(tab)
  press_by_keyboard(tab, "Trial")
  for _ in 0..4 {
    tab.press("right")
    wait(1s)
  }

  for button in ["Issue", "Copy link"] { press_by_keyboard(tab, button) }
  expect_ship_in_basin(tab)
}

test "a sheet is drawn, checked, issued and shared by touch, on a phone" {
  set_time_limit(120s)
  tab = open_phone()
  for button in ["All sheets", "Drawing office"] { tab.tap(button) }
  for (tool, from, to) in [
    ("Basin", (1, 5), (4, 5)),
    ("Ship", (2, 5), (2, 5)),
    ("Rock", (5, 0), (8, 2)),
    ("Harbor", (6, 3), (7, 3)),
  ] {
    tab.tap(tool)
    drag(tab, on_cell(tab, from), on_cell(tab, to), :finger(1))
    lift_off(tab, :finger(1))
  }

  expect not tab.overflows_horizontally(css("html"))
  tab.tap("Trial")
  for _ in 0..4 {
    tab.tap("Sail right")
    wait(1s)
  }

  expect not tab.overflows_horizontally(css(".stamp"))
  for button in ["Issue", "Copy link"] { tab.tap(button) }
  expect_ship_in_basin(tab)
}
