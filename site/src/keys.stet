// The keyboard.
import widgets/shortcuts { Command }
import ./game
import ./play/session { Order }

pub const commands: List<Command<Order>> = [
  Command { id: :sail(:left), label: "Sail left", keys: "left" },
  Command { id: :sail(:right), label: "Sail right", keys: "right" },
  Command { id: :aim(:higher), label: "Aim higher", keys: "up" },
  Command { id: :aim(:lower), label: "Aim lower", keys: "down" },
  Command { id: :open_sluice, label: "Open the sluice", keys: "space" },
  Command { id: :hold_fall, label: "Hold a fall, or drop 1 m", keys: "f" },
  Command { id: :next_ship, label: "Change ship", keys: "c" },
  Command { id: :undo, label: "Undo", keys: "z" },
  Command { id: :restart, label: "Restart the sheet", keys: "r" },
]

const other_keys: List<Command<Order>> = [
  Command { id: :undo, label: "Undo", keys: "mod+z" },
  Command { id: :take_helm(0), label: "Ship 1", keys: "1" },
  Command { id: :take_helm(1), label: "Ship 2", keys: "2" },
  Command { id: :take_helm(2), label: "Ship 3", keys: "3" },
  Command { id: :take_helm(3), label: "Ship 4", keys: "4" },
]

var listener = shortcuts.Listener()

pub fn press(event: KeyEvent) {
  if is_space_free(event) or game.is_in_office { return }
  order = @listener.press(event, commands + other_keys) else return
  if order == :undo or not event.repeat { game.give(order) }
}

pub fn release(event: KeyEvent) {
  if event.key == "ArrowLeft" { game.release(:left) }
  if event.key == "ArrowRight" { game.release(:right) }

  // Some browsers would also press whichever button was clicked last.
  if event.key == " " and not is_space_free(event) { event.prevent_default() }
}

// In a dialog or the office, or once the sheet is stamped, Space presses buttons as it usually does.
fn is_space_free(event: KeyEvent) -> Bool {
  event.key == " " and (game.dialog is not none or game.is_in_office or game.session.has_arrived())
}
