// A platform game for cargo ships that cannot jump.
import widgets/dialog
import widgets/toasts
import ./clock
import ./double_click
import ./game
import ./keys
import ./page_events
import ./saving/saves
import ./saving/your_sheets
import ./thumbs
import ./views/board { Board }
import ./views/controls { Controls }
import ./views/header { Header }
import ./views/margin { Margin }
import ./views/office { Office }

claim before your_sheets.remove(_) { dialog.confirm returned true }

view Page() {
  <main
    class="dark drawing"
    on.keydown={keys.press(event)}
    on.keyup={keys.release(event)}
    on.pointerdown={double_click.note_press(event)}
    on.pointerup={double_click.note_lift(event)}
  >
    <Header/>
    if game.is_in_office {
      <Office/>
    } else {
      <Board/>
      <Controls/>
      <Margin/>
    }
    <saves.Retries/>
    <dialog.ConfirmDialog/>
    <toasts.ToastList/>
  </main>
}
