// The drawing itself.
import ../drawing/blueprint { Blueprint }
import ../drawing/fixtures { fixtures }
import ../drawing/scenery { scenery }
import ../game
import ../play/commentary { commentary }
import ../play/scene { scene }
import ../rules/plan { read_plan }
import ./stamp { Stamp }

live start = read_plan(game.sheet.plan)
live backdrop = scenery(@start.terrain) + fixtures(@start)

pub view Board() {
  <div class="board">
    <Blueprint
      marks={@backdrop + scene(game.session)}
      role="img"
      aria-label="The convoy and the mountain, in section"
    />
    if game.voyage.is_finished() and game.session.motion is none { <Stamp/> }
  </div>
  <p class="readout" role="status">{commentary(game.session)}</p>
}
