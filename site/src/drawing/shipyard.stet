// The lines of each vessel, bow to the right, measured from the middle of its keel.
import ../rules/names { Vessel }
import ./marks { Mark, Pen, Point, Shape, box, circle, column_width }

// What's drawn near a ship, or pointed at on one, is placed by these. They follow the lines below.
// A ship fills a column, and its height is to the top of a freighter's funnel.
pub const ship_length = column_width
pub const ship_height = 44.0

// Every hull covers at least this much to each side of its middle, and about this much above its
// keel.
pub const hull_reach = 25.0
pub const deck_height = 20.0

// The helm's mark hangs over the ship, and this is the height of its top.
pub const helm_mark_height = ship_height + 15.0

// A basin's rim is this far above its floor.
pub const rim_height = 13.0

const freighter_hull = "M-33 -20H17L20 -24H35Q30 -10 26 0H-25Q-32 -4 -33 -20Z"
const barge_hull = "M-34 -19H34L28 0H-29Z"
const deckhouse = "M-30 -20V-31h-1v-6h17v6h-2V-20ZM-27 -37l-1 -7h6l1 7"
const deckhouse_details = "M-27 -34h2m3 0h2m2 0h2M-26 -26h1m4 0h1M-27 -41h5M29 -24v-11m-3 3h6"

pub fn hull_of(vessel: Vessel) -> Str {
  if vessel == :aggregate { barge_hull } else { freighter_hull }
}

pub fn vessel_marks(
  vessel: Vessel,
  at: Point,
  hull_pen: Pen,
  angle: F64 = 0.0,
  is_mirrored: Bool = false,
) -> List<Mark> {
  (cargo, details) = upper_works(vessel)
  hull = Shape { outline: hull_of(vessel), pen: hull_pen, fill: :paper, at, angle, is_mirrored }
  [
    :shape(Shape { ..hull, outline: cargo, pen: :medium }),
    :shape(Shape { ..hull, outline: details, pen: :thin, fill: :open }),
    :shape(hull),
  ]
}

// Everything above the deck, as a solid outline and then the fine lines on it.
fn upper_works(vessel: Vessel) -> (Text, Text) {
  match vessel {
    :patience => (
      deckhouse + containers(),
      deckhouse_details + "M-7 -22v-4m4 0v4M7 -22v-4m4 0v4M0 -30v-4m4 0v4",
    )
    :aggregate => (
      "M-22 -19Q-14 -33 -7 -36Q-2 -37 3 -31Q9 -35 14 -32Q22 -27 29 -19ZM-32 -19v-10h8v10Z",
      "M-12 -24h1M-7 -30h1M-3 -23h1M2 -27h1M7 -22h1M10 -28h1M15 -24h1M20 -22h1M-28 -29v-9l6 2l-6 2",
    )
    :prudence => (
      deckhouse + circle(-4.0, -24.0, 8.5) + circle(14.0, -24.0, 8.5),
      deckhouse_details + "M-4 -33v-3h18v3",
    )
    :forbearance => (deckhouse + logs(), deckhouse_details + "M29 -26L8 -42v5")
  }
}

fn containers() -> Text {
  box(-12.0, -28.0, 2.0, -20.0) + box(2.0, -28.0, 16.0, -20.0) + box(-5.0, -36.0, 9.0, -28.0)
}

fn logs() -> Text {
  lower = [-9.0, -2.0, 5.0, 12.0].map(x => circle(x, -23.5, 3.5))
  upper = [-5.5, 1.5, 8.5].map(x => circle(x, -29.5, 3.5))
  (lower + upper).join("")
}

// A basin is a trough, measured from the middle of its floor.
pub fn trough(half_width: F64) -> Text {
  rim = -rim_height
  "M{-half_width} {rim}h4V0H{half_width - 4.0}V{rim}h4V2l-6 6H{6.0 - half_width}l-6 -6Z"
}
