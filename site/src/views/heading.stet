// The top of the sheet, with the way to the others.
import icons { Icon }
import ../game
import ../rules/sheets { sheets }
import ../sound
import ./instructions { Instructions }
import ./register { Register }
import ./stencil { Stencil }

pub view Heading() {
  <header>
    <h1><Stencil text="Kindly Meet Me Halfway"/></h1>
    <nav aria-label="Sheets">
      <button
        class="icon"
        aria-label="Previous sheet"
        disabled={game.is_in_office or game.sheet_index == 0}
        on.click={game.turn_to(game.sheet_index - 1)}
      >
        <Icon name={icons.chevron_left}/>
      </button>
      <h2>
        if game.is_in_office {
          <small>"Draft"</small>
          <span>"Drawing office"</span>
        } else {
          <small>"Sheet {game.sheet_index + 1} of {sheets.size}"</small>
          <span>{game.sheet.title}</span>
        }
      </h2>
      <button
        class="icon"
        aria-label="Next sheet"
        disabled={game.is_in_office or game.sheet_index + 1 == sheets.size}
        on.click={game.turn_to(game.sheet_index + 1)}
      >
        <Icon name={icons.chevron_right}/>
      </button>
    </nav>
    <div class="group">
      <button on.click={game.open_dialog(:register)}>"All sheets"</button>
      <button on.click={game.open_dialog(:instructions)}>"How to play"</button>
      <button
        class="icon"
        aria-label={if sound.is_on { "Mute" } else { "Unmute" }}
        on.click={sound.toggle()}
      >
        <Icon name={if sound.is_on { icons.volume_2 } else { icons.volume_x }}/>
      </button>
    </div>
  </header>
  if game.dialog == :register { <Register on.close={game.close_dialog()}/> }
  if game.dialog == :instructions { <Instructions on.close={game.close_dialog()}/> }
}
