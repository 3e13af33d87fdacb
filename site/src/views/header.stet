// The top of the page, with the way to the others.
import icons { Icon }
import ../current
import ../dialogs
import ../game
import ../sound
import ./instructions { Instructions }
import ./register { Register }
import ./stencil { Stencil }

pub view Header() {
  <header>
    <h1><Stencil text="Kindly Meet Me Halfway"/></h1>
    <nav aria-label="Sheets">
      <button
        class="icon"
        aria-label="Previous sheet"
        disabled={game.neighbor(-1) is none}
        on.click={game.turn_to(game.neighbor(-1) else return)}
      >
        <Icon name={icons.chevron_left}/>
      </button>
      <h2>
        <small>{numbering()}</small>
        if game.is_in_office {
          <span>"Drawing office"</span>
        } else {
          <span class.as-typed={current.sheet is not :standard(_)}>{current.sheet.title()}</span>
        }
      </h2>
      <button
        class="icon"
        aria-label="Next sheet"
        disabled={game.neighbor(1) is none}
        on.click={game.turn_to(game.neighbor(1) else return)}
      >
        <Icon name={icons.chevron_right}/>
      </button>
    </nav>
    <div class="group">
      <button on.click={dialogs.open(:register)}>"All sheets"</button>
      <button on.click={dialogs.open(:instructions)}>"How to play"</button>
      <button
        class="icon"
        aria-label={if sound.is_on { "Mute" } else { "Unmute" }}
        on.click={sound.toggle()}
      >
        <Icon name={if sound.is_on { icons.volume_2 } else { icons.volume_x }}/>
      </button>
    </div>
  </header>
  if dialogs.shown == :register { <Register on.close={dialogs.close()}/> }
  if dialogs.shown == :instructions { <Instructions on.close={dialogs.close()}/> }
}

fn numbering() -> Text {
  index = game.sheet_index else return "Draft"
  series = if current.sheet is :issued(_) { "Your sheet" } else { "Sheet" }
  "{series} {index + 1} of {game.series.size}"
}
