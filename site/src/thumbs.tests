import test_tabs { BrowserTab, becomes_true, css, wait }
import ./drafting { open_phone }
import ./helpers { heights, is_helm_at, pixel_at, readout, revision_count, sluices }

with test_tabs

// A point of an element, in pixels from its top left corner.
data Spot { target: Text, x: F64 = 20.0, y: F64 = 20.0 }

fn on_drawing(tab: BrowserTab, columns: F64, meters: F64) -> Spot {
  (x, y) = pixel_at(tab, columns, meters)
  Spot { target: css(".board canvas"), x, y }
}

fn put_down(tab: BrowserTab, spot: Spot, finger: Int) {
  tab.finger_down(spot.target, spot.x, spot.y, finger: finger)
}

fn tap(tab: BrowserTab, spot: Spot) {
  put_down(tab, spot, 2)
  tab.finger_up(finger: 2)
}

// This leaves the first thumb on Sail right, and Patience in her first meter of sheet 7's fall.
fn sail_off_the_ledge() -> BrowserTab {
  (width, height) = each((390, 844), (844, 390))
  tab = open_phone(sheet: "Controlled Descent", width: width, height: height)
  put_down(tab, Spot { target: "Sail right" }, 1)
  expect becomes_true(2s, () => readout(tab).contains("Meet at 6.5 m"))
  tab
}

test "a second thumb opens the sluice in midair" {
  tab = sail_off_the_ledge()
  tap(tab, Spot { target: "Open sluice" })
  wait(3s)
  expect heights(tab) == ["6.5 m"] and is_helm_at(tab, 5, 6.5)
  expect sluices(tab) == "1" and revision_count(tab) == 0
}

test "a second thumb holds a fall, drops it a meter and turns a wheel" {
  tab = sail_off_the_ledge()
  for (button, height) in [("Hold fall", "11 m"), ("Drop 1 m", "10 m")] {
    tap(tab, Spot { target: button })
    wait(2s)
    expect heights(tab) == [height] and readout(tab).starts_with("Fall held;")
  }

  tap(tab, on_drawing(tab, 7.5, 2.6))
  wait(2s)
  expect heights(tab) == ["6 m"] and sluices(tab) == "1"
}
