// Where the ships and basins are on the paper.
import ../rules/body { Body }
import ../rules/voyage { Voyage }
import ./marks { Point, column_width, meter_height, x_of, y_of }

// The middle of a keel, or of a basin's floor.
pub fn place_of(body: Body) -> Point {
  Point { x: (x_of(body.first) + x_of(body.last + 1)) / 2.0, y: y_of(body.height) }
}

// Where everything is drawn once the convoy has spread out along the quay.
pub fn moorings(voyage: Voyage) -> List<Point> {
  harbor = voyage.terrain.harbor
  (left, right) = (x_of(harbor.first), x_of(harbor.last + 1))
  var places = voyage.bodies.map(place_of)
  for ship in 0..voyage.ship_count() {
    places[ship].x = right - (right - left) * (F64(ship) + 0.5) / F64(voyage.ship_count())
  }

  places
}

pub fn half_width(body: Body) -> F64 { F64(body.last + 1 - body.first) * column_width / 2.0 }

// The order in which the ships are drawn. The one that has the helm is in front.
pub fn back_to_front(voyage: Voyage) -> List<Size> {
  count = voyage.ship_count()
  List.filled_by(count, turn => (voyage.helm + 1 + turn) % count)
}

// Ships that share a place edge apart, so that each can be seen.
pub fn spread_out(ships: [Point], index: Size) -> Point {
  own = ships[index]
  var shift = 0.0
  for other_index, other in ships {
    distance = ((other.x - own.x) / column_width).hypot((other.y - own.y) / meter_height)
    shift += 17.0 * max(0.0, 1.0 - distance) * F64((other_index - index).clamp(-1, 1))
  }

  Point { ..own, x: own.x + shift }
}
