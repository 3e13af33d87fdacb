// The drawing itself.
import ../drawing/blueprint { Blueprint }
import ../drawing/fixtures { fixtures }
import ../drawing/fleet { fleet }
import ../drawing/scenery { scenery }
import ../game
import ../rules/plan { read_plan }

live start = read_plan(game.sheet.plan)
live backdrop = scenery(@start.terrain) + fixtures(@start)

pub view Board() {
  <div class="board">
    <Blueprint
      marks={@backdrop + fleet(game.voyage, game.session.places(), game.session.facing_left)}
      role="img"
      aria-label="The convoy and the mountain, in section"
    />
  </div>
}
