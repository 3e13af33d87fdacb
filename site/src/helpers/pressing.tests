// Points, presses and drags, by mouse or by finger.
import test_tabs { BrowserTab, css }

// Fingers are numbered from 1.
pub type Pointer = mouse | finger(Int)

// A point of an element, in pixels from its top left corner.
pub data Spot { target: Text, x: F64 = 20.0, y: F64 = 20.0 }

// This is given in columns from the left, and meters from the ground.
pub fn on_drawing(tab: BrowserTab, columns: F64, meters: F64) -> Spot {
  canvas = css(".board canvas")
  scale = tab.bounding_box(canvas).width / 1250.0
  Spot { target: canvas, x: (84.0 + 72.0 * columns) * scale, y: (662.0 - 36.0 * meters) * scale }
}

// A cell is a column, counting from 1, and a height.
pub fn on_cell(tab: BrowserTab, cell: (Int, Int)) -> Spot {
  on_drawing(tab, F64(cell.0) - 0.5, F64(cell.1) + 0.5)
}

// A point of the window, whatever is there.
pub fn in_window(tab: BrowserTab, x: F64, y: F64) -> Spot {
  top = if tab.count(css("dialog")) > 0 { css("dialog") } else { css("html") }
  box = tab.bounding_box(top)
  Spot { target: top, x: x - box.x, y: y - box.y }
}

pub fn move_to(tab: BrowserTab, spot: Spot, pointer: Pointer) {
  match pointer {
    :mouse => tab.point_at(spot.target, spot.x, spot.y)
    :finger(finger) => tab.finger_move(spot.target, spot.x, spot.y, finger: finger)
  }
}

pub fn put_down(tab: BrowserTab, spot: Spot, pointer: Pointer) {
  match pointer {
    :mouse => {
      move_to(tab, spot, :mouse)
      tab.pointer_down()
    }
    :finger(finger) => tab.finger_down(spot.target, spot.x, spot.y, finger: finger)
  }
}

pub fn lift_off(tab: BrowserTab, pointer: Pointer) {
  match pointer {
    :mouse => tab.pointer_up()
    :finger(finger) => tab.finger_up(finger: finger)
  }
}

// A click or a tap.
pub fn press_on(tab: BrowserTab, spot: Spot, pointer: Pointer) {
  put_down(tab, spot, pointer)
  lift_off(tab, pointer)
}

// This leaves the pointer down.
pub fn drag(tab: BrowserTab, from: Spot, to: Spot, pointer: Pointer) {
  put_down(tab, from, pointer)
  move_to(tab, to, pointer)
}
