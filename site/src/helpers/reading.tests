// Reads back what the page shows.
import test_tabs { BrowserTab, css }
import ./pressing { on_drawing }

// The sheet's number and its title.
pub fn header(tab: BrowserTab) -> List<Text> { tab.texts(css("nav h2 > *")) }

pub fn readout(tab: BrowserTab) -> Text { tab.texts(css(".readout")).join("") }

pub fn heights(tab: BrowserTab) -> List<Text> { tab.texts(css(".convoy .height")) }

pub fn sluices(tab: BrowserTab) -> Text { tab.texts(css(".title-block dd"))[1] }

pub fn estimate(tab: BrowserTab) -> Text { tab.texts(css(".title-block dd"))[2] }

pub fn revision_count(tab: BrowserTab) -> Int { tab.count(css(".revisions li")) }

pub fn stamp_text(tab: BrowserTab) -> List<Text> { tab.texts(css(".stamp h2, .stamp p")) }

// Whether there's white ink at a place, given in columns from the left and meters from the ground.
pub fn is_inked(tab: BrowserTab, columns: F64, meters: F64) -> Bool {
  spot = on_drawing(tab, columns, meters)
  tab.color_at(spot.target, spot.x, spot.y).r > 170
}

// Looks on the drawing for the mark over the ship that has the helm. Columns count from 1.
pub fn is_helm_at(tab: BrowserTab, column: Int, meters: F64) -> Bool {
  is_inked(tab, F64(column) - 0.5, meters + 1.55)
}
