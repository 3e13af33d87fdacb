// Each wreck is dimensioned, and labeled as a revision.
import ../rules/height { drop_in_meters }
import ../rules/logbook { Revision, revision_letter }
import ../rules/names { Vessel }
import ./dimension { dimension }
import ./marks {
  Mark, Pen, Point, Shape, box, circle, column_width, label, paper_width, right_edge, shape, x_of,
  y_of,
}

// Both halves are measured from the break.
const stern_half =
  "M0 0l-4 -5l4 -5l-4 -5l3 -5H-33Q-32 -4 -25 0ZM-30 -20V-37h15V-20M-27 -37l-1 -7h6l1 7"

const bow_half = "M0 0l-4 -5l4 -5l-4 -5l3 -5H17L20 -24H35Q30 -10 26 0Z"

// A wreck that has been undone stays on the drawing, until another in its place supersedes it.
pub fn past_wrecks(revisions: [Revision], count: Size) -> List<Mark> {
  var marks = List<Mark>()
  for index, revision in revisions[..count] {
    if revisions[index + 1..].any(later => later.site == revision.site) { continue }
    at = site_of(revision)
    marks += halves(at, 1.0, :faint)
    marks.push(shape("M{at.x} {at.y}V{y_of(revision.from)}m-8 0h16", :faint))
    marks.push(label("REV. {revision_letter(index)}", at.x, at.y - 82.0, size: 10.0, pen: :thin))
    marks.push(label(drop_in_meters(revision.drop()), at.x, at.y - 64.0, size: 10.0, pen: :thin))
  }

  marks
}

// The ship comes apart as `progress` goes from 0 to 1, and then the paperwork is added.
pub fn fresh_wreck(revision: Revision, index: Size, progress: F64) -> List<Mark> {
  at = site_of(revision)
  pieces = halves(at, min(3.0 * progress, 1.0), :bold)
    + spilled_cargo(Vessel.all[revision.ship], at, progress)
  if progress < 1.0 { pieces } else { paperwork(revision, revision_letter(index)) + pieces }
}

fn site_of(revision: Revision) -> Point {
  Point { x: x_of(revision.site.column) + column_width / 2.0, y: y_of(revision.site.height) }
}

fn halves(at: Point, spread: F64, pen: Pen) -> List<Mark> {
  [(stern_half, -1.0), (bow_half, 1.0)].map(((outline, side)) => {
    place = Point { ..at, x: at.x + 9.0 * side * spread }
    Mark.shape(Shape { outline, pen, fill: :paper, at: place, angle: -0.36 * side * spread })
  })
}

fn spilled_cargo(vessel: Vessel, at: Point, progress: F64) -> List<Mark> {
  outline = match vessel {
    :patience => box(-6.0, -4.0, 6.0, 4.0)
    :aggregate => "M-5 4l1 -4l4 1v3ZM2 4l2 -3l2 3Z"
    :prudence | :forbearance => circle(0.0, 0.0, 4.5)
  }

  [-60.0, -46.0, 52.0].map(reach => {
    height = 28.0 * (1.0 - progress) + 5.0 * reach.abs() * progress * (1.0 - progress)
    place = Point { x: at.x + reach * progress, y: at.y - 6.0 - height }
    Mark.shape(Shape {
      outline,
      pen: :medium,
      fill: :paper,
      at: place,
      angle: reach * progress / 8.0,
    })
  })
}

fn paperwork(revision: Revision, letter: Str) -> List<Mark> {
  (at, top) = (site_of(revision), y_of(revision.from))
  side = if at.x > right_edge - 260.0 { -1.0 } else { 1.0 }
  flag = Point { x: at.x + 112.0 * side, y: at.y - 62.0 }
  cloud = Point { ..at, x: min(at.x, paper_width - cloud_reach) }
  [shape(revision_cloud(), :medium, fill: :paper, at: cloud)] + dimension(at.x, top, at.y) + [
    label("DROP {drop_in_meters(revision.drop())}", at.x, (top + at.y - 68.0) / 2.0, size: 14.0),
    shape("M-44 6v18m0 -8H44m0 8V6", :thin, at: at),
    label("2 PCS.", at.x, at.y + 16.0, size: 10.0),
    shape("M0 -24L21 12H-21Z", :bold, fill: :paper, at: flag),
    label(letter, flag.x, flag.y, has_backing: false),
    label("REV. {letter}", flag.x + 66.0 * side, flag.y, size: 16.0),
  ]
}

// How far the cloud goes to each side of its middle, with its scallops.
const cloud_reach = 77.0

// Drafters ring a change with a scalloped line.
fn revision_cloud() -> Text {
  arc = "a12 12 0 0 1"
  "M-70 -58"
    + "{arc} 20 0".repeat(7)
    + "{arc} 0 21".repeat(4)
    + "{arc} -20 0".repeat(7)
    + "{arc} 0 -21".repeat(4)
}
