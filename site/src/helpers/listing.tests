// Saves, lists and removes a player's own sheets.
import codec
import json
import test_tabs { BrowserTab, css, open_blank_tab }
import ../rules/issued { Design, short_design }
import ./opening { load_page }

// Today's version saves each sheet under keys of its own. Earlier ones saved a single list.
pub type SavedForm = own_keys | old_list

// Both forms are spelled out here, so that a change to either one fails a test.
pub fn save_sheets(tab: BrowserTab, designs: [Design], form: SavedForm) {
  texts = designs.map(design => json.encode(design))
  match form {
    :own_keys => for index, text in texts { tab.store(:local, "shelf/rank/{text}", "{index + 1}") }
    :old_list => {
      entries = texts.map(text => `{"design": ` + text + "}").join(", ")
      tab.store(:local, "shelf", `{"entries": [` + entries + "]}")
    }
  }
}

// The title and standing of each of the player's own sheets, from a look at the register.
pub fn listed(tab: BrowserTab) -> List<Text> {
  tab.click("All sheets")
  texts = tab.texts(css(".yours b, .yours small"))
  tab.click("Close")
  texts
}

pub fn remove_sheet(tab: BrowserTab, number: Int, answer: Str = "Remove") {
  tab.click("All sheets")
  tab.click(css(".yours > :nth-child({number}) button", text: "Remove"))
  tab.press_in(css("dialog.confirm button", text: answer), "space")
  tab.click("Close")
}

pub fn address_of(design: Design) -> Text { "/#sheet={codec.base64_url(json.encode(design))}" }

// Has a sheet that an earlier version saved, and one from a link.
pub fn open_with_two_sheets(browser: Str) -> BrowserTab {
  tab = open_blank_tab(browser: browser)
  save_sheets(tab, [short_design("Old")], :old_list)
  load_page(tab, address: address_of(short_design("New")))
  tab
}

// The titles of the player's own sheets, with a tick on those that have a best.
pub fn summary(tab: BrowserTab) -> Text {
  texts = listed(tab)
  List
    .filled_by(texts.size / 2, at => {
      texts[2 * at][3..] + (if texts[2 * at + 1].starts_with("✓") { " ✓" } else { "" })
    })
    .join(", ")
}
