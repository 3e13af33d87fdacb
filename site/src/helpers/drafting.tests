// Works in the drawing office.
import json
import test_tabs { BrowserTab, css }
import ../rules/draft { Draft }
import ../rules/layout { Layout }
import ./keyboard { press_by_keyboard, press_quickly, tab_to }
import ./opening { open_sheet }
import ./reading { pixel_at }

pub fn open_office() -> BrowserTab {
  tab = open_sheet(1)
  enter_office(tab)
  tab
}

pub fn enter_office(tab: BrowserTab) {
  tab.click("All sheets")
  tab.click(css("dialog button", text: "Drawing office"))
}

fn middle_of(tab: BrowserTab, cell: (Int, Int)) -> (F64, F64) {
  pixel_at(tab, F64(cell.0) - 0.5, F64(cell.1) + 0.5)
}

pub fn point_at(tab: BrowserTab, cell: (Int, Int)) {
  (x, y) = middle_of(tab, cell)
  tab.point_at(css(".board canvas"), x, y)
}

pub fn draw(tab: BrowserTab, tool: Str, from: (Int, Int), to: (Int, Int)) {
  tab.click(tool)
  point_at(tab, from)
  tab.pointer_down()
  point_at(tab, to)
  tab.pointer_up()
}

pub fn copy_sheet(tab: BrowserTab, name: Str) {
  tab.type("Sheet to copy", name)
  tab.click("Copy sheet")
}

pub fn saved_layout(tab: BrowserTab) -> Layout {
  json.decode<Draft>(tab.stored(:local, "draft") else "\{}").layout
}

// Opens the office on a layout that was drawn in an earlier visit.
pub fn open_draft(layout: Layout) -> BrowserTab {
  tab = open_office()
  tab.store(:local, "draft", json.encode(Draft { layout }))
  tab.reload()
  tab
}

// Draws a ship in a basin, four sails from the harbor.
pub fn draw_by_keyboard(tab: BrowserTab) {
  press_by_keyboard(tab, "All sheets")
  press_by_keyboard(tab, "Drawing office")
  expect tab.is_focused(css("#grid"))
  tab_to(tab, "Basin")
  press_quickly(tab, "space left up up up up up space right right right space")
  press_quickly(tab, "3 left left space")
  press_quickly(tab, "1 right right right down down down down down down enter")
  press_quickly(tab, "right right right up up enter")
  press_quickly(tab, "5 left left up space right space")
}

pub fn is_checked(tab: BrowserTab) -> Bool { tab.is_visible("✓ Checked") }

// This leaves the finger down.
pub fn drag_finger(tab: BrowserTab, from: (Int, Int), to: (Int, Int), finger: Int = 1) {
  (start, end) = (middle_of(tab, from), middle_of(tab, to))
  tab.finger_down(css(".board canvas"), start.0, start.1, finger: finger)
  tab.finger_move(css(".board canvas"), end.0, end.1, finger: finger)
}
