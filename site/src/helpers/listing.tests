// Saves, lists and removes a player's own sheets.
import json
import test_tabs { BrowserTab, css }
import ../rules/issued { Design }

// Today's version saves each sheet under keys of its own. Earlier ones saved a single list.
pub type SavedForm = own_keys | old_list

// Both forms are spelled out here, so that a change to either one fails a test.
pub fn save_sheets(tab: BrowserTab, designs: [Design], form: SavedForm) {
  texts = designs.map(design => json.encode(design))
  match form {
    :own_keys => for index, text in texts { tab.store(:local, "shelf/rank/{text}", "{index + 1}") }
    :old_list => {
      entries = texts.map(text => `{"design": ` + text + "}").join(", ")
      tab.store(:local, "shelf", `{"entries": [` + entries + "]}")
    }
  }
}

// The title and standing of each of the player's own sheets, from a look at the register.
pub fn listed(tab: BrowserTab) -> List<Text> {
  tab.click("All sheets")
  texts = tab.texts(css(".yours b, .yours small"))
  tab.click("Close")
  texts
}

pub fn remove_sheet(tab: BrowserTab, number: Int, answer: Str = "Remove") {
  tab.click("All sheets")
  tab.click(css(".yours > :nth-child({number}) button", text: "Remove"))
  tab.press_in(css("dialog.confirm button", text: answer), "space")
  tab.click("Close")
}
