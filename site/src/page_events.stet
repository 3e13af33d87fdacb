// What the game does when the page is hidden, left or come back to, or loses the focus.
import browser
import ./current
import ./game
import ./rules/voyage { Heading }

task watch_page {
  document.on_visibilitychange(_ => if not Window.is_visible() { go_out_of_sight() })
  window.on_pagehide(_ => go_out_of_sight())
  window.on_pageshow(event => if event.persisted { catch_up() })
  await sleep(forever)
}

// Otherwise play would go on, and be saved over another tab's, when the page was next looked at.
fn go_out_of_sight() {
  game.end_demonstration()
  game.pause()
}

// Back and Forward may wake the page just as it was left, however the sheet has been played since.
fn catch_up() {
  if current.sheet is not :trial(_, _) { game.put_on_board(current.sheet) }
}

// A key that's let go in another window is never reported.
task release_keys {
  loop {
    await Window.wait_for(["blur"])
    for heading in Heading.all { game.release(heading) }
  }
}
