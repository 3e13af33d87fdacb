import test_tabs { BrowserTab, css, open_tab, wait }

pub fn open_sheet(number: Int) -> BrowserTab {
  tab = open_tab("/")
  tab.set_frame_rate(10)
  for _ in 1..number { tab.click("Next sheet") }
  tab
}

// Presses each of the keys, and waits for its move to play out.
pub fn play(tab: BrowserTab, keys: Str) {
  for key in keys.split(' ') {
    tab.press(key)
    wait(if key == "space" { 1500ms } else { 400ms })
  }
}

// Presses all of the keys before the first has played out.
pub fn press_quickly(tab: BrowserTab, keys: Str) {
  for key in keys.split(' ') { tab.press(key) }
}

pub fn sluices(tab: BrowserTab) -> Text { tab.texts(css(".title-block dd"))[1] }

pub fn revision_count(tab: BrowserTab) -> Int { tab.count(css(".revisions li")) }

pub fn heights(tab: BrowserTab) -> List<Text> { tab.texts(css(".convoy .height")) }

pub fn readout(tab: BrowserTab) -> Text { tab.texts(css(".readout")).join("") }

// Whether there's white ink at a place, given in columns from the left and meters from the ground.
pub fn is_inked(tab: BrowserTab, columns: F64, meters: F64) -> Bool {
  (x, y) = pixel_at(tab, columns, meters)
  tab.color_at(css(".board canvas"), x, y).r > 170
}

// Looks on the drawing for the mark over the ship that has the helm. Columns count from 1.
pub fn is_helm_at(tab: BrowserTab, column: Int, meters: F64) -> Bool {
  is_inked(tab, F64(column) - 0.5, meters + 1.55)
}

pub fn pixel_at(tab: BrowserTab, columns: F64, meters: F64) -> (F64, F64) {
  scale = tab.bounding_box(css(".board canvas")).width / 1250.0
  ((84.0 + 72.0 * columns) * scale, (662.0 - 36.0 * meters) * scale)
}
