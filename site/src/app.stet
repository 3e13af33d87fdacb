// A platform game for cargo ships that cannot jump.
import ./keys
import ./views/board { Board }
import ./views/controls { Controls }
import ./views/heading { Heading }
import ./views/margin { Margin }

view Page() {
  <main class="dark drawing" on.keydown={keys.press(event)} on.keyup={keys.release(event)}>
    <Heading/>
    <Board/>
    <Controls/>
    <Margin/>
  </main>
}
