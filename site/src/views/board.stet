// The drawing itself.
import ../current
import ../drawing/blueprint { Blueprint }
import ../drawing/fixtures { fixtures }
import ../drawing/marks { Point, paper_width }
import ../drawing/scenery { scenery }
import ../game
import ../play/commentary { commentary }
import ../play/pointing { Handle, handle_at }
import ../play/scene { scene }
import ./stamp { Stamp }

live start = current.sheet.start()
live backdrop = scenery(@start.terrain) + fixtures(@start)

pub fn point_of(event: PointerEvent) -> Point {
  scale = paper_width / event.width
  Point { x: event.x * scale, y: event.y * scale }
}

fn press(event: PointerEvent) {
  match handle_at(current.session, point_of(event)) else return {
    :hull(ship) => game.give(:take_helm(ship))
    :sluice(partner) => game.give(:pick(partner))
  }
}

pub view Board() {
  // Where the pointer last moved to, and what was there at the time.
  var pointed: (Point, Handle)? = none
  live is_over_handle =
    @pointed is some((point, handle)) and handle_at(current.session, point) == handle

  fn hover(point: Point) {
    handle = handle_at(current.session, point)
    @pointed = handle.map(it => (point, it))
    game.hover(if handle is some(:sluice(partner)) { partner } else { none })
  }

  // The pointer may leave a handle, or the handle may leave the pointer.
  task stop_hovering {
    run while not @is_over_handle

    game.hover(none)
  }

  <div class="board" class.over-handle={@is_over_handle}>
    // All that a pointer does here can also be done with the keys or the buttons.
    <div
      role="presentation"
      on.pointermove={if not event.touch { hover(point_of(event)) }}
      on.pointerleave={@pointed = none}
      on.click={press(event)}
    >
      <Blueprint
        marks={@backdrop + scene(current.session)}
        role="img"
        aria-label="The convoy and the mountain, in section"
      />
    </div>
    if current.session.has_arrived() { <Stamp/> }
  </div>
  <p class="readout" role="status">{commentary(current.session, game.is_demonstrating)}</p>
}
