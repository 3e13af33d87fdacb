// Heights are whole numbers of a tiny unit, so that a trade never loses anything to rounding.
must not panic

// A whole number of meters can be halved thirty times before it comes to an odd number of units.
pub const meter = 1 << 30

pub const sheet_rows = 18
pub const sheet_columns = 16

pub type Height = Int where 0 <= it <= sheet_rows * meter
pub type Column = Int where 0 <= it < sheet_columns

// Where a ship and its partner end up when the ship opens a sluice. If there's an odd unit, the
// ship gets it, so that it can always board a basin that it has met.
pub fn meet(ship: Height, partner: Height) -> (Height, Height) {
  claim result.0 - ship == partner - result.1
  claim result.0 - result.1 == (ship + partner) % 2

  lower = (ship + partner) / 2
  (ship + partner - lower, lower)
}

// This rounds down, so that a ship just short of a ledge never reads as level with it.
pub fn in_meters(height: Height) -> Text { millimeters_as_meters(height * 1000 / meter) }

// This rounds up, so that a drop just over the rating never reads as within it.
pub fn drop_in_meters(drop: Height) -> Text { millimeters_as_meters((drop * 1000).ceil_div(meter)) }

fn millimeters_as_meters(millimeters: Size) -> Text { "{F64(millimeters) / 1000.0} m" }
