// The drawing itself.
import ../drawing/blueprint { Blueprint }
import ../drawing/fixtures { fixtures }
import ../drawing/marks { Point, paper_width }
import ../drawing/scenery { scenery }
import ../game
import ../play/commentary { commentary }
import ../play/pointing { Handle, handle_at }
import ../play/scene { scene }
import ../rules/plan { read_plan }
import ./stamp { Stamp }

live start = read_plan(game.sheet.plan)
live backdrop = scenery(@start.terrain) + fixtures(@start)

fn handle_under(event: PointerEvent) -> Handle? {
  scale = paper_width / event.width
  handle_at(game.session, Point { x: event.x * scale, y: event.y * scale })
}

fn press(event: PointerEvent) {
  match handle_under(event) else return {
    :hull(ship) => game.give(:take_helm(ship))
    :sluice(partner) => game.give(:pick(partner))
  }
}

pub view Board() {
  var is_over_handle = false

  fn hover(handle: Handle?) {
    @is_over_handle = handle is not none
    game.hover(if handle is some(:sluice(partner)) { partner } else { none })
  }

  <div class="board" class.over-handle={@is_over_handle}>
    // All that a pointer does here can also be done with the keys or the buttons.
    <div
      role="presentation"
      on.pointermove={if not event.touch { hover(handle_under(event)) }}
      on.pointerleave={hover(none)}
      on.click={press(event)}
    >
      <Blueprint
        marks={@backdrop + scene(game.session)}
        role="img"
        aria-label="The convoy and the mountain, in section"
      />
    </div>
    if game.session.has_arrived() { <Stamp/> }
  </div>
  <p class="readout" role="status">{commentary(game.session, game.is_demonstrating)}</p>
}
