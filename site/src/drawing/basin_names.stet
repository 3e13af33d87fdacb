// Letters each basin with its name and its height, where they can be read.
import ../rules/body { Body }
import ../rules/height { in_meters }
import ../rules/names { basin_name }
import ./marks { Mark, Point, datum, label, meter_height, y_of }
import ./shipyard { helm_mark_height, ship_length }
import ./spacing { Patch, patch_for }
import ./wheels { wheel_of, wheel_radius }

const name_size = 11.0
const depth_under_floor = 21.0

// A name goes under its basin, unless that spot has another name or a basin's wheel. Then it moves
// clear of those, and of the ships.
pub fn basin_names(bodies: [Body], places: [Point], ships: [Point]) -> List<Mark> {
  var marks = List<Mark>(), taken = List<Patch>()
  for index, body in bodies { taken.push(wheel_patch(body, places[index])) }
  hulls = ships.map(ship_patch)
  for index, body in bodies {
    at = places[index]
    text = "{basin_name(index).upper_ascii()}  {gauge(body, at)}"
    var spot = patch_for(text, Point { ..at, y: at.y + depth_under_floor }, name_size)
    if spot.overlaps_any(taken) {
      spot =
        spot.first_free(it => not it.overlaps_any(taken) and not it.overlaps_any(hulls)) else spot
    }

    taken.push(spot)
    marks.push(label(text, spot.at.x, spot.at.y, size: name_size))
  }

  marks
}

fn wheel_patch(body: Body, at: Point) -> Patch {
  Patch { at: wheel_of(body, at), width: 2.0 * wheel_radius, height: 2.0 * wheel_radius }
}

// This takes in the helm's mark, whichever ship has that.
fn ship_patch(keel: Point) -> Patch {
  height = helm_mark_height + 1.0
  Patch { at: Point { ..keel, y: keel.y - height / 2.0 }, width: ship_length, height }
}

// The figure runs up or down with a basin that's gliding.
fn gauge(body: Body, at: Point) -> Text {
  if at.y.is_near(y_of(body.height), 0.01) { return in_meters(body.height) }
  "{((datum - at.y) / meter_height).to_fixed(1)} m"
}
