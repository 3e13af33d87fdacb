// Opens the page, and gets from one sheet to another.
import test_tabs { BrowserTab, css, open_blank_tab, open_tab }

// Every frame has to be run, so a test is quicker with fewer of them.
fn slow_frames(tab: BrowserTab) { tab.set_frame_rate(10) }

pub fn open_page(address: Str = "/", browser: Str = "tab") -> BrowserTab {
  tab = open_tab(address, browser: browser)
  slow_frames(tab)
  tab
}

pub fn open_sheet(number: Int) -> BrowserTab {
  tab = open_page()
  for _ in 1..number { tab.click("Next sheet") }
  tab
}

// For a tab that began blank, so that it could be set up first.
pub fn load_page(tab: BrowserTab, address: Str = "/") {
  tab.visit(address)
  slow_frames(tab)
}

pub fn reload(tab: BrowserTab) {
  tab.reload()
  slow_frames(tab)
}

pub fn open_phone(
  sheet: Str = "",
  width: Int = 390,
  height: Int = 800,
  browser: Str = "tab",
) -> BrowserTab {
  tab = open_blank_tab(browser: browser)
  tab.add_touch_screen()
  tab.resize(width, height)
  if sheet != "" {
    tab.store(:local, "records", "\{\"last_sheet\": \"{sheet}\"}")
  }

  load_page(tab)
  tab
}

pub fn choose_sheet(tab: BrowserTab, name: Str) {
  tab.click("All sheets")
  tab.click(css(".sheets b", text: name))
}
