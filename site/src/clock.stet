// Passes time to the game at each frame, for as long as that would change anything.
import ./current
import ./game

task keep_time {
  run while current.session.is_busy() or game.is_demonstrating

  var last_frame = await Window.next_frame()
  loop {
    now = await Window.next_frame()

    // A hidden tab gets no frames, so a long gap counts as a short one.
    game.advance(min(now - last_frame, 100.0) / 1000.0)
    last_frame = now
  }
}
