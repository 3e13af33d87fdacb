// Plays, and works the buttons, by the keys.
import test_tabs { BrowserTab, wait }

// Presses each of the keys, and waits for its move to play out.
pub fn play(tab: BrowserTab, keys: Str) {
  for key in keys.split(' ') {
    tab.press(key)
    wait(if key == "space" { 1500ms } else { 400ms })
  }
}

// Presses all of the keys before the first has played out.
pub fn press_quickly(tab: BrowserTab, keys: Str) {
  for key in keys.split(' ') { tab.press(key) }
}

pub fn sail_right(tab: BrowserTab, lengths: Int) {
  for _ in 0..lengths { play(tab, "right") }
}

// These sail from the start of sheet 1 to its harbor, once the sluice has been opened.
pub const across = "right right right right right right right right"

pub fn tab_to(tab: BrowserTab, target: Str) {
  for _ in 0..40 {
    if tab.is_focused(target) { return }
    tab.press("tab")
  }

  panic("Tab never reaches {target}")
}

pub fn press_by_keyboard(tab: BrowserTab, target: Str) {
  tab_to(tab, target)
  tab.press("enter")
}
