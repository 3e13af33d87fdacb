// A button for each order, with the key that gives it.
import icons { Icon }
import ../current
import ../game
import ../play/commentary { is_hopeless }
import ../rules/voyage { Heading }

pub view Controls() {
  <div class="controls">
    <div class="group">
      <SailButton heading={:left}><Icon name={icons.arrow_left}/></SailButton>
      <span>"Sail"</span>
      <SailButton heading={:right}><Icon name={icons.arrow_right}/></SailButton>
    </div>
    <div class="group">
      <button class="icon" aria-label="Aim lower" on.click={game.give(:aim(:lower))}>
        <Icon name={icons.arrow_down}/>
      </button>
      <span>"Aim"</span>
      <button class="icon" aria-label="Aim higher" on.click={game.give(:aim(:higher))}>
        <Icon name={icons.arrow_up}/>
      </button>
    </div>
    <button
      class="primary sluice"
      aria-label="Open sluice"
      disabled={not current.session.can_open_sluice()}
      on.click={game.give(:open_sluice)}
    >
      "Open sluice" <kbd>"Space"</kbd>
    </button>
    <div class="group">
      hold_label = if current.session.is_fall_held { "Drop 1 m" } else { "Hold fall" }
      <button
        class="hold"
        aria-label={hold_label}
        disabled={not current.session.can_hold_fall()}
        on.click={game.give(:hold_fall)}
      >
        {hold_label} <kbd>"F"</kbd>
      </button>
      <button
        class.primary={current.session.is_wrecked() or is_hopeless(current.session)}
        aria-label="Undo"
        disabled={not current.session.logbook.can_undo()}
        on.click={game.give(:undo)}
      >
        "Undo" <kbd>"Z"</kbd>
      </button>
      <button
        aria-label="Restart"
        disabled={not current.session.logbook.can_restart()}
        on.click={game.give(:restart)}
      >
        "Restart" <kbd>"R"</kbd>
      </button>
    </div>
  </div>
}

view SailButton(heading: Heading, children: view()) {
  // A click that no pointer made comes from the keyboard or a screen reader.
  fn sail_once(event: PointerEvent) {
    if event.click_count > 0 { return }
    game.give(:sail(heading))
    game.release(heading)
  }

  <button
    class="icon sail"
    aria-label="Sail {heading.name}"
    on.pointerdown={if event.button == 0 { game.give(:sail(heading)) }}
    on.pointerup={game.release(heading)}
    on.pointerleave={game.release(heading)}
    on.pointercancel={game.release(heading)}
    on.click={sail_once(event)}
  >
    children()
  </button>
}
