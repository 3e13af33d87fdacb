// Works in the drawing office.
import json
import test_tabs { BrowserTab, css }
import ../rules/draft { Draft }
import ../rules/layout { Layout }
import ./keyboard { press_by_keyboard, press_quickly, tab_to }
import ./opening { open_sheet }
import ./pressing { drag, lift_off, on_cell }

pub fn open_office() -> BrowserTab {
  tab = open_sheet(1)
  enter_office(tab)
  tab
}

pub fn enter_office(tab: BrowserTab) {
  tab.click("All sheets")
  tab.click(css("dialog button", text: "Drawing office"))
}

pub fn draw(tab: BrowserTab, tool: Str, from: (Int, Int), to: (Int, Int)) {
  tab.click(tool)
  drag(tab, on_cell(tab, from), on_cell(tab, to), :mouse)
  lift_off(tab, :mouse)
}

pub fn copy_sheet(tab: BrowserTab, name: Str) {
  tab.type("Sheet to copy", name)
  tab.click("Copy sheet")
}

pub fn saved_layout(tab: BrowserTab) -> Layout {
  json.decode<Draft>(tab.stored(:local, "draft") else "\{}").layout
}

// Opens the office on a layout that was drawn in an earlier visit.
pub fn open_draft(layout: Layout) -> BrowserTab {
  tab = open_office()
  tab.store(:local, "draft", json.encode(Draft { layout }))
  tab.reload()
  tab
}

// Draws a ship in a basin, four sails from the harbor.
pub fn draw_by_keyboard(tab: BrowserTab) {
  press_by_keyboard(tab, "All sheets")
  press_by_keyboard(tab, "Drawing office")
  expect tab.is_focused(css("#grid"))
  tab_to(tab, "Basin")
  press_quickly(tab, "space left up up up up up space right right right space")
  press_quickly(tab, "3 left left space")
  press_quickly(tab, "1 right right right down down down down down down enter")
  press_quickly(tab, "right right right up up enter")
  press_quickly(tab, "5 left left up space right space")
}

pub fn is_checked(tab: BrowserTab) -> Bool { tab.is_visible("✓ Checked") }
