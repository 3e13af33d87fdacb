// Draws the ships and basins, wherever they have got to.
import ../rules/body { Body }
import ../rules/height { in_meters }
import ../rules/names { Vessel, basin_name }
import ../rules/voyage { Voyage }
import ./marks {
  Mark, Point, column_width, datum, label, meter_height, paper_margin, shape, x_of, y_of,
}
import ./scenery { pool }
import ./shipyard { trough, vessel_marks }
import ./spacing { Patch, patch_for }

const name_size = 11.0

// The middle of a keel, or of a basin's floor.
pub fn place_of(body: Body) -> Point {
  Point { x: (x_of(body.first) + x_of(body.last + 1)) / 2.0, y: y_of(body.height) }
}

// Where everything is drawn once the convoy has spread out along the quay.
pub fn moorings(voyage: Voyage) -> List<Point> {
  harbor = voyage.terrain.harbor
  (left, right) = (x_of(harbor.first), x_of(harbor.last + 1))
  var places = voyage.bodies.map(place_of)
  for ship in 0..voyage.ship_count() {
    places[ship].x = right - (right - left) * (F64(ship) + 0.5) / F64(voyage.ship_count())
  }

  places
}

pub fn half_width(body: Body) -> F64 { F64(body.last + 1 - body.first) * column_width / 2.0 }

// `places` has a point for each body, which trails behind the voyage while a move plays out.
pub fn fleet(
  voyage: Voyage,
  places: [Point],
  facing_left: Set<Size>,
  is_helm_lost: Bool = false,
) -> List<Mark> {
  ships = places[..voyage.ship_count()]
  var marks = basins(voyage.bodies[ships.size..], places[ships.size..], ships)
  for index in back_to_front(voyage) {
    if index == voyage.helm and is_helm_lost { continue }
    marks += ship(voyage, index, spread_out(ships, index), facing_left.has(index))
  }

  marks
}

// The order in which the ships are drawn. The one that has the helm is in front.
pub fn back_to_front(voyage: Voyage) -> List<Size> {
  count = voyage.ship_count()
  List.filled_by(count, turn => (voyage.helm + 1 + turn) % count)
}

pub const wheel_radius = 11.0

// The middle of the valve wheel of a body that's drawn at this point.
pub fn wheel_of(body: Body, at: Point) -> Point {
  lift = if body.kind == :ship { 62.0 } else { 22.0 }
  Point { ..at, y: max(at.y - lift, wheel_radius + 1.0) }
}

// The names are drawn last, so that no basin covers one. A name goes under its basin, unless that
// spot has another name or a basin's wheel. Then it moves clear of those, and of the ships.
pub fn basins(bodies: [Body], places: [Point], ships: [Point]) -> List<Mark> {
  var marks = List<Mark>(), taken = List<Patch>()
  for index, body in bodies {
    marks += basin(body, places[index])
    width = 2.0 * wheel_radius
    taken.push(Patch { at: wheel_of(body, places[index]), width, height: width })
  }

  hulls =
    ships.map(keel => Patch { at: Point { ..keel, y: keel.y - 30.0 }, width: 72.0, height: 60.0 })
  for index, body in bodies {
    at = places[index]
    text = "{basin_name(index).upper_ascii()}  {gauge(body, at)}"
    var spot = patch_for(text, Point { ..at, y: at.y + 21.0 }, name_size)
    if spot.overlaps_any(taken) {
      spot = spot.nearest_where(it => not it.overlaps_any(taken) and not it.overlaps_any(hulls))
        else spot
    }

    taken.push(spot)
    marks.push(label(text, spot.at.x, spot.at.y, size: name_size))
  }

  marks
}

fn basin(body: Body, at: Point) -> List<Mark> {
  reach = half_width(body)
  pool(at.x - reach, at.x + reach, at.y) + [
    shape(trough(reach - 1.0), :medium, fill: :paper, at: at),
    shape(
      "M{10.0 - reach} 0" + "l6 8l6 -8".repeat((body.last + 1 - body.first) * 6 - 2),
      :faint,
      at: at,
    ),
  ]
}

// The figure runs up or down with a basin that's gliding.
fn gauge(body: Body, at: Point) -> Text {
  if at.y.is_near(y_of(body.height), 0.01) { return in_meters(body.height) }
  "{((datum - at.y) / meter_height).to_fixed(1)} m"
}

fn ship(voyage: Voyage, index: Size, at: Point, is_mirrored: Bool) -> List<Mark> {
  has_helm = index == voyage.helm
  is_falling = has_helm and voyage.footing != :steady
  angle = if not is_falling { 0.0 } else if is_mirrored { -0.12 } else { 0.12 }
  var marks = vessel_marks(
    Vessel.all[index],
    at,
    if has_helm { :bold } else { :medium },
    angle: angle,
    is_mirrored: is_mirrored,
  )
  marks.push(label("{index + 1}", at.x, at.y - 10.0, size: 10.0, has_backing: false))
  if has_helm {
    top = Point { ..at, y: max(at.y - 59.0, paper_margin) }
    marks.push(shape("M-7 0h14l-7 10Z", none, fill: :ink, at: top))
  }

  // A ship with nothing under it rides on a little water of its own.
  body = voyage.bodies[index]
  if not is_falling and voyage.floor_below(body.spot()) < body.height - 1 {
    marks.push(
      shape("M-36 -5" + "q6 3 12 0".repeat(6) + "Q30 9 0 9T-36 -5", :thin, fill: :wash, at: at)
    )
  }

  marks
}

// Ships that share a place edge apart, so that each can be seen.
pub fn spread_out(ships: [Point], index: Size) -> Point {
  own = ships[index]
  var shift = 0.0
  for other_index, other in ships {
    distance = ((other.x - own.x) / column_width).hypot((other.y - own.y) / meter_height)
    shift += 17.0 * max(0.0, 1.0 - distance) * F64((other_index - index).clamp(-1, 1))
  }

  Point { ..own, x: own.x + shift }
}
