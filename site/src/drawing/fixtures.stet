// The harbor, and the things that are only drawn for completeness.
import ../rules/body { Body }
import ../rules/height { in_meters, meter, sheet_columns, sheet_rows }
import ../rules/terrain { Harbor, Terrain }
import ../rules/voyage { Voyage }
import ./marks { Mark, Point, circle, label, paper_margin, shape, x_of, y_of }

// The crane's heights. Its beam has its top at `crane_height` over the quay, and the pennant's pole
// stands on that.
const crane_height = 72.0
const beam_depth = 10.0
const pole_height = 30.0
const shortest_pole = 17.0

const engineer_height = 26.0

pub fn fixtures(start: Voyage) -> List<Mark> {
  cloud(start.terrain, start.bodies) + harbor_works(start.terrain.harbor)
}

pub fn harbor_works(harbor: Harbor) -> List<Mark> {
  (left, right, quay) = (x_of(harbor.first), x_of(harbor.last + 1), y_of(harbor.level))

  // The engineer stands on the crane, if the paper has room for that.
  beam_top = quay - crane_height
  feet = if beam_top - engineer_height < paper_margin { quay } else { beam_top }
  gantry(left, right, quay) + engineer(Point { x: right - 18.0, y: feet }) + [
    shape("M{left} {quay + 5.0}v17H{right}v-17", :medium),
    label("HARBOR {in_meters(harbor.level)}", (left + right) / 2.0, quay + 22.0, size: 13.0),
  ]
}

// A crane spans the berths, with a pennant at one end. Near the top of the paper, the pennant's
// pole is cut down, and then the legs.
fn gantry(left: F64, right: F64, quay: F64) -> List<Mark> {
  masthead = max(quay - (crane_height + pole_height), paper_margin)
  beam_top = max(quay - crane_height, masthead + shortest_pole)
  legs = quay - beam_top - beam_depth
  leg = "v{-legs}h6v{legs}" + "l-6 -6l6 -6".repeat((legs / 12.0).to_int_clamped(0, 5))
  lattice = "l9 {-beam_depth}l9 {beam_depth}".repeat(((right - left) / 18.0).to_int_clamped(0, 100))
  beam = "M{left} {quay - legs}H{right}v{-beam_depth}H{left}v{beam_depth}{lattice}"
  [
    shape("M{left + 2.0} {quay}{leg}M{right - 8.0} {quay}{leg}", :faint),
    shape(beam, :thin),
    shape("M{left + 5.0} {beam_top}V{masthead}l24 7l-24 7", :medium, fill: :ink),
  ]
}

fn engineer(at: Point) -> List<Mark> {
  body = "M-3 0L0 -9L3 0M0 -9V-18M0 -16L-6 -12l-3 -5M0 -16L4 -9M-5 -23H4"
  [
    shape(body + circle(0.0, -22.0, 3.4), :thin, at: at),
    label(
      "FOR SCALE",
      at.x - 17.0,
      at.y - 12.0,
      size: 8.0,
      align: :end,
      pen: :thin,
      has_backing: false,
    ),
  ]
}

// The cloud takes the first stretch of sky that nothing else needs.
pub fn cloud(terrain: Terrain, bodies: [Body]) -> List<Mark> {
  sky = 13 * meter
  for first in 1..sheet_columns - 2 {
    last = first + 2
    if not terrain.is_clear(first, last, sky, sheet_rows * meter) { continue }
    if bodies.any(it => it.height >= sky and it.first <= last and first <= it.last) { continue }

    at = Point { x: x_of(first) + 14.0, y: y_of(15 * meter) }
    return [
      shape(
        "M16 0a16 16 0 0 1 3 -32a27 27 0 0 1 51 -12a20 20 0 0 1 33 14a15 15 0 0 1 3 30Z",
        :faint,
        at: at,
      ),
      shape("M40 -34h10m-5 -5v10M97 -44l16 -20h10", :faint, at: at),
      label("CLOUD (TYP.)", at.x + 128.0, at.y - 64.0, size: 8.0, align: :start, pen: :thin),
    ]
  }

  []
}
