// A platform game for cargo ships that cannot jump.
import widgets/dialog
import widgets/toasts
import ./clock
import ./game
import ./keys
import ./page_events
import ./pointers/listener
import ./saving/saves
import ./saving/your_sheets
import ./views/board { Board }
import ./views/controls { Controls }
import ./views/header { Header }
import ./views/margin { Margin }
import ./views/office { Office }

claim before your_sheets.remove(_) { dialog.confirm returned true }

view Page() {
  <listener.Main class="dark drawing" on.keydown={keys.press(event)} on.keyup={keys.release(event)}>
    <Header/>
    if game.is_in_office {
      <Office/>
    } else {
      <Board/>
      <Controls/>
      <Margin/>
    }
    <saves.Retries/>
    <dialog.ConfirmDialog/>
    <toasts.ToastList/>
  </listener.Main>
}
