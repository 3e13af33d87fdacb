// Helpers for the tests of the drawing office, and of the sheets that it issues.
import json
import test_tabs { BrowserTab, css, open_blank_tab }
import ./helpers { open_sheet, pixel_at, play, press_quickly }
import ./rules/draft { Draft }
import ./rules/issued { Design }
import ./rules/layout { Layout }
import ./rules/shelf { Entry }

pub fn open_office() -> BrowserTab {
  tab = open_sheet(1)
  enter_office(tab)
  tab
}

pub fn enter_office(tab: BrowserTab) {
  tab.click("All sheets")
  tab.click(css("dialog button", text: "Drawing office"))
}

pub fn choose_sheet(tab: BrowserTab, name: Str) {
  tab.click("All sheets")
  tab.click(css(".sheets b", text: name))
}

fn middle_of(tab: BrowserTab, cell: (Int, Int)) -> (F64, F64) {
  pixel_at(tab, F64(cell.0) - 0.5, F64(cell.1) + 0.5)
}

pub fn point_at(tab: BrowserTab, cell: (Int, Int)) {
  (x, y) = middle_of(tab, cell)
  tab.point_at(css(".board canvas"), x, y)
}

pub fn draw(tab: BrowserTab, tool: Str, from: (Int, Int), to: (Int, Int)) {
  tab.click(tool)
  point_at(tab, from)
  tab.pointer_down()
  point_at(tab, to)
  tab.pointer_up()
}

pub fn copy_sheet(tab: BrowserTab, name: Str) {
  tab.type("Sheet to copy", name)
  tab.click("Copy sheet")
}

pub fn saved_layout(tab: BrowserTab) -> Layout {
  json.decode<Draft>(tab.stored(:local, "draft") else "\{}").layout
}

// Opens the office on a layout that was drawn in an earlier visit.
pub fn open_draft(layout: Layout) -> BrowserTab {
  tab = open_office()
  tab.store(:local, "draft", json.encode(Draft { layout }))
  tab.reload()
  tab
}

pub fn tab_to(tab: BrowserTab, target: Str) {
  for _ in 0..40 {
    if tab.is_focused(target) { return }
    tab.press("tab")
  }

  panic("Tab never reaches {target}")
}

pub fn press_by_keyboard(tab: BrowserTab, target: Str) {
  tab_to(tab, target)
  tab.press("enter")
}

// Draws a ship in a basin, four sails from the harbor.
pub fn draw_by_keyboard(tab: BrowserTab) {
  press_by_keyboard(tab, "All sheets")
  press_by_keyboard(tab, "Drawing office")
  expect tab.is_focused(css("#grid"))
  tab_to(tab, "Basin")
  press_quickly(tab, "space left up up up up up space right right right space")
  press_quickly(tab, "3 left left space")
  press_quickly(tab, "1 right right right down down down down down down enter")
  press_quickly(tab, "right right right up up enter")
  press_quickly(tab, "5 left left up space right space")
}

pub fn sail_right(tab: BrowserTab, lengths: Int) {
  for _ in 0..lengths { play(tab, "right") }
}

pub fn stamp_text(tab: BrowserTab) -> List<Text> { tab.texts(css(".stamp h2, .stamp p")) }

pub fn is_checked(tab: BrowserTab) -> Bool { tab.is_visible("✓ Checked") }

pub fn save_sheets(tab: BrowserTab, designs: [Design]) {
  entries = json.encode(designs.map(design => Entry { design }))
  tab.store(:local, "shelf", "\{\"entries\": {entries}}")
}

pub fn heading(tab: BrowserTab) -> List<Text> { tab.texts(css("nav h2 > *")) }

pub fn estimate(tab: BrowserTab) -> Text { tab.texts(css(".title-block dd"))[2] }

// The title and standing of each of the player's own sheets, from a look at the register.
pub fn listed(tab: BrowserTab) -> List<Text> {
  tab.click("All sheets")
  texts = tab.texts(css(".yours b, .yours small"))
  tab.click("Close")
  texts
}

pub fn remove_sheet(tab: BrowserTab, number: Int, answer: Str = "Remove") {
  tab.click("All sheets")
  tab.click(css(".yours > :nth-child({number}) button", text: "Remove"))
  tab.press_in(css("dialog.confirm button", text: answer), "space")
  tab.click("Close")
}

pub fn open_phone(
  sheet: Str = "",
  width: Int = 390,
  height: Int = 800,
  browser: Str = "tab",
) -> BrowserTab {
  tab = open_blank_tab(browser: browser)
  tab.add_touch_screen()
  tab.resize(width, height)
  if sheet != "" {
    tab.store(:local, "records", "\{\"last_sheet\": \"{sheet}\"}")
  }

  tab.visit("/")
  tab.set_frame_rate(10)
  tab
}

// This leaves the finger down.
pub fn drag_finger(tab: BrowserTab, from: (Int, Int), to: (Int, Int), finger: Int = 1) {
  (start, end) = (middle_of(tab, from), middle_of(tab, to))
  tab.finger_down(css(".board canvas"), start.0, start.1, finger: finger)
  tab.finger_move(css(".board canvas"), end.0, end.1, finger: finger)
}
