// Saves, lists and removes a player's own sheets.
import json
import test_tabs { BrowserTab, css }
import ../rules/issued { Design }
import ../rules/shelf { Entry }

pub fn save_sheets(tab: BrowserTab, designs: [Design]) {
  entries = json.encode(designs.map(design => Entry { design }))
  tab.store(:local, "shelf", "\{\"entries\": {entries}}")
}

// The title and standing of each of the player's own sheets, from a look at the register.
pub fn listed(tab: BrowserTab) -> List<Text> {
  tab.click("All sheets")
  texts = tab.texts(css(".yours b, .yours small"))
  tab.click("Close")
  texts
}

pub fn remove_sheet(tab: BrowserTab, number: Int, answer: Str = "Remove") {
  tab.click("All sheets")
  tab.click(css(".yours > :nth-child({number}) button", text: "Remove"))
  tab.press_in(css("dialog.confirm button", text: answer), "space")
  tab.click("Close")
}
