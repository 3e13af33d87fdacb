// The keyboard.
import widgets/shortcuts { Command }
import ./current
import ./dialogs
import ./game
import ./office
import ./play/session { Order }
import ./rules/stroke { Tool }

pub const commands: List<Command<Order>> = [
  Command { id: :sail(:left), label: "Sail left", keys: "left" },
  Command { id: :sail(:right), label: "Sail right", keys: "right" },
  Command { id: :aim(:higher), label: "Aim higher", keys: "up" },
  Command { id: :aim(:lower), label: "Aim lower", keys: "down" },
  Command { id: :open_sluice, label: "Open the sluice", keys: "space" },
  Command { id: :hold_fall, label: "Hold a fall, or drop 1 m", keys: "f" },
  Command { id: :next_ship, label: "Change ship", keys: "c" },
  Command { id: :undo, label: "Undo", keys: "z" },
  Command { id: :restart, label: "Restart the sheet", keys: "r" },
]

const other_keys: List<Command<Order>> = [
  Command { id: :undo, label: "Undo", keys: "mod+z" },
  Command { id: :take_helm(0), label: "Ship 1", keys: "1" },
  Command { id: :take_helm(1), label: "Ship 2", keys: "2" },
  Command { id: :take_helm(2), label: "Ship 3", keys: "3" },
  Command { id: :take_helm(3), label: "Ship 4", keys: "4" },
]

type Drafting = step(across: Int, up: Int) | tool(Tool) | cancel | undo

const pen_keys: List<Command<Drafting>> = [
  Command { id: :step(-1, 0), label: "Pen left", keys: "left" },
  Command { id: :step(1, 0), label: "Pen right", keys: "right" },
  Command { id: :step(0, 1), label: "Pen up", keys: "up" },
  Command { id: :step(0, -1), label: "Pen down", keys: "down" },
  Command { id: :cancel, label: "Cancel the drag", keys: "escape" },
  Command { id: :undo, label: "Undo", keys: "z" },
  Command { id: :undo, label: "Undo", keys: "mod+z" },
]

const tool_keys = Tool.all.map(tool => Command {
  id: Drafting.tool(tool),
  label: tool.label,
  keys: "{Int(tool) + 1}",
})

var listener = shortcuts.Listener()

pub fn press(event: KeyEvent) {
  if game.is_in_office { return press_in_office(event) }
  if is_space_free(event) { return }
  order = @listener.press(event, commands + other_keys) else return
  if order == :undo or not event.repeat { game.give(order) }
}

// Each of these keys takes the focus to the grid, where Space and Enter work the pen.
fn press_in_office(event: KeyEvent) {
  if event.in_text_field or dialogs.shown is not none { return }
  match @listener.press(event, pen_keys + tool_keys) else return {
    :step(across, up) => office.step_pen(across, up)
    :tool(tool) => office.choose_tool(tool)
    :cancel => office.lift_pen()
    :undo => office.undo()
  }

  Window.focus("grid")
}

pub fn release(event: KeyEvent) {
  if event.key == "ArrowLeft" { game.release(:left) }
  if event.key == "ArrowRight" { game.release(:right) }

  // Some browsers would also press whichever button was clicked last.
  if event.key == " " and not is_space_free(event) { event.prevent_default() }
}

// In a dialog or the office, or once the sheet is stamped, Space presses buttons as it usually
// does.
fn is_space_free(event: KeyEvent) -> Bool {
  event.key == " "
    and (dialogs.shown is not none or game.is_in_office or current.session.has_arrived())
}
