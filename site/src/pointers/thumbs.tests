import test_tabs { BrowserTab, becomes_true, css, wait }
import ../helpers/listing { save_sheets }
import ../helpers/opening { choose_sheet, open_phone }
import ../helpers/pressing { Pointer, Spot, lift_off, move_to, on_drawing, press_on, put_down }
import ../helpers/reading { heights, is_helm_at, readout, revision_count, sluices }
import ../rules/issued { Design }
import ../rules/layout { Layout, blank, cell, span }

with test_tabs

const sailing_thumb = Pointer.finger(1)
const other_thumb = Pointer.finger(2)

// This leaves the first thumb on Sail right, and Patience in her first meter of sheet 7's fall.
fn sail_off_the_ledge() -> BrowserTab {
  (width, height) = each((390, 844), (844, 390))
  tab = open_phone(sheet: "Controlled Descent", width: width, height: height)
  put_down(tab, Spot { target: "Sail right" }, sailing_thumb)
  expect becomes_true(2s, () => readout(tab).contains("Meet at 6.5 m"))
  tab
}

test "a second thumb opens the sluice in midair" {
  tab = sail_off_the_ledge()
  press_on(tab, Spot { target: "Open sluice" }, other_thumb)
  wait(3s)
  expect heights(tab) == ["6.5 m"] and is_helm_at(tab, 5, 6.5)
  expect sluices(tab) == "1" and revision_count(tab) == 0
}

test "a second thumb holds a fall, drops it a meter and turns a wheel" {
  tab = sail_off_the_ledge()
  for (button, height) in [("Hold fall", "11 m"), ("Drop 1 m", "10 m")] {
    press_on(tab, Spot { target: button }, other_thumb)
    wait(2s)
    expect heights(tab) == [height] and readout(tab).starts_with("Fall held;")
  }

  press_on(tab, on_drawing(tab, 7.5, 2.6), other_thumb)
  wait(2s)
  expect heights(tab) == ["6 m"] and sluices(tab) == "1"
}

// A test can't name a disabled button as its target.
fn over_disabled(tab: BrowserTab, name: Str) -> Spot {
  expect tab.is_disabled(name)
  (button, controls) = (tab.bounding_box(name), tab.bounding_box(css(".controls")))
  (x, y) = (button.x + button.width / 2.0, button.y + button.height / 2.0)
  Spot { target: css(".controls"), x: x - controls.x, y: y - controls.y }
}

test "a thumb that waits on a disabled button presses it, if it lifts once that's enabled" {
  tab = open_phone(sheet: "Controlled Descent")
  put_down(tab, Spot { target: "Sail right" }, sailing_thumb)
  put_down(tab, over_disabled(tab, "Open sluice"), other_thumb)
  expect becomes_true(2s, () => readout(tab).contains("Meet at 6.5 m"))
  lift_off(tab, other_thumb)
  expect becomes_true(1s, () => heights(tab) == ["6.5 m"])
}

// Both ships are at the sheet's left edge, so Sail left can be held for as long as a test likes.
fn open_at_the_edge(browser: Str) -> BrowserTab {
  (ships, basins) = ([cell(1, 0), cell(1, 6)], [span(4, 6, 8), span(9, 11, 14)])
  layout = Layout { ..blank, ships, basins, harbor: span(1, 1, 3) }
  tab = open_phone(height: 1000, browser: browser)
  save_sheets(tab, [Design { title: "Edge", notes: [], layout, method: "@2" }], :own_keys)
  choose_sheet(tab, "1. Edge")
  tab
}

type Event = sail_down | sail_up | tap_down | tap_up

const overlaps: List<List<Event>> = [
  [:sail_down, :tap_down, :tap_up, :sail_up],
  [:sail_down, :tap_down, :sail_up, :tap_up],
  [:tap_down, :sail_down, :tap_up, :sail_up],
  [:tap_down, :sail_down, :sail_up, :tap_up],
]

fn outcome(tab: BrowserTab) -> (Text, List<Text?>) {
  (tab.screen(), tab.stored_keys(:local).map(key => tab.stored(:local, key)))
}

test "however a tap overlaps a thumb on Sail, it does just what it does under an arrow key" {
  set_time_limit(240s)
  overlap = each(overlaps)
  (thumbed, keyed) = (open_at_the_edge("thumbed"), open_at_the_edge("keyed"))
  (basin, hull) = (on_drawing(keyed, 8.5, 14.0), on_drawing(keyed, 0.5, 6.3))
  wheel = on_drawing(keyed, 0.5, 7.7)
  spots = buttons("Aim higher, Aim lower")
    + [basin, basin]
    + buttons("Undo")
    + [hull]
    + buttons("Patience, Open sluice, Restart, Sail right, Undo")
    + [wheel, wheel]
    + buttons("Undo, Mute, Ask the engineer to demonstrate, How to play")
  for spot in spots {
    for event in overlap {
      match event {
        :sail_down => {
          put_down(thumbed, Spot { target: "Sail left" }, sailing_thumb)
          keyed.key_down("left")
        }
        :sail_up => {
          lift_off(thumbed, sailing_thumb)
          keyed.key_up("left")
        }
        :tap_down => for tab in [thumbed, keyed] { put_down(tab, spot, other_thumb) }
        :tap_up => for tab in [thumbed, keyed] { lift_off(tab, other_thumb) }
      }
    }

    wait(1500ms)
    expect outcome(thumbed) == outcome(keyed)
  }

  expect thumbed.is_visible("General notes")
}

fn buttons(names: Str) -> List<Spot> { names.split_text(", ").map(name => Spot { target: name }) }

test "a swipe or an interrupted touch gives no order, with or without a thumb on Sail" {
  set_time_limit(120s)
  tab = open_at_the_edge("tab")
  tab.resize(390, 700)
  has_thumb = each(true, false)
  tab.tap("Sail left")
  before = outcome(tab)
  for spot in buttons("Open sluice, Aim higher, Aggregate") + [on_drawing(tab, 8.5, 14.0)] {
    if has_thumb { put_down(tab, Spot { target: "Sail left" }, sailing_thumb) }

    // This ends where it began.
    put_down(tab, spot, other_thumb)
    for dy in [-40.0, 0.0] { move_to(tab, Spot { ..spot, y: spot.y + dy }, other_thumb) }
    lift_off(tab, other_thumb)
    put_down(tab, spot, other_thumb)
    tab.cancel_touch()
    expect outcome(tab) == before
  }
}

test "a disabled button gives no order to a second thumb" {
  tab = open_at_the_edge("tab")
  put_down(tab, Spot { target: "Sail left" }, sailing_thumb)
  press_on(tab, over_disabled(tab, "Restart"), other_thumb)

  // A restart would have taken this line down.
  expect readout(tab).starts_with("The vessel does not fit that way.")
}
