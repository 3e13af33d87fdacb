// Draws the ships and basins, wherever they have got to.
import ../rules/body { Body }
import ../rules/names { Vessel }
import ../rules/voyage { Voyage }
import ./basin_names { basin_names }
import ./marks { Mark, Point, label, paper_margin, shape }
import ./positions { back_to_front, half_width, spread_out }
import ./scenery { pool }
import ./shipyard { deck_height, helm_mark_height, trough, vessel_marks }

// `places` has a point for each body, which trails behind the voyage while a move plays out.
pub fn fleet(
  voyage: Voyage,
  places: [Point],
  facing_left: Set<Size>,
  is_helm_lost: Bool = false,
) -> List<Mark> {
  ships = places[..voyage.ship_count()]
  var marks = basins(voyage.bodies[ships.size..], places[ships.size..], ships)
  for index in back_to_front(voyage) {
    if index == voyage.helm and is_helm_lost { continue }
    marks += ship(voyage, index, spread_out(ships, index), facing_left.has(index))
  }

  marks
}

// The names are drawn last, so that no basin covers one.
pub fn basins(bodies: [Body], places: [Point], ships: [Point]) -> List<Mark> {
  var marks = List<Mark>()
  for index, body in bodies { marks += basin(body, places[index]) }
  marks + basin_names(bodies, places, ships)
}

fn basin(body: Body, at: Point) -> List<Mark> {
  reach = half_width(body)
  pool(at.x - reach, at.x + reach, at.y) + [
    shape(trough(reach - 1.0), :medium, fill: :paper, at: at),
    shape(
      "M{10.0 - reach} 0" + "l6 8l6 -8".repeat((body.last + 1 - body.first) * 6 - 2),
      :faint,
      at: at,
    ),
  ]
}

fn ship(voyage: Voyage, index: Size, at: Point, is_mirrored: Bool) -> List<Mark> {
  has_helm = index == voyage.helm
  is_falling = has_helm and voyage.footing != :steady
  angle = if not is_falling { 0.0 } else if is_mirrored { -0.12 } else { 0.12 }
  var marks = vessel_marks(
    Vessel.all[index],
    at,
    if has_helm { :bold } else { :medium },
    angle: angle,
    is_mirrored: is_mirrored,
  )
  marks.push(label("{index + 1}", at.x, at.y - deck_height / 2.0, size: 10.0, has_backing: false))
  if has_helm {
    top = Point { ..at, y: max(at.y - helm_mark_height, paper_margin) }
    marks.push(shape("M-7 0h14l-7 10Z", none, fill: :ink, at: top))
  }

  // A ship with nothing under it rides on a little water of its own.
  body = voyage.bodies[index]
  if not is_falling and voyage.floor_below(body.spot()) < body.height - 1 {
    marks.push(
      shape("M-36 -5" + "q6 3 12 0".repeat(6) + "Q30 9 0 9T-36 -5", :thin, fill: :wash, at: at)
    )
  }

  marks
}
