// What the ships and basins on a sheet are called.
import ./voyage { Voyage }

// A plan's ships are these, in this order.
pub table Vessel | title: Str    | cargo: Str {
  patience       | "Patience"    | "containers"
  aggregate      | "Aggregate"   | "gravel"
  prudence       | "Prudence"    | "vinegar"
  forbearance    | "Forbearance" | "timber"
}

pub const basin_letters = "ABCDEF"

// `index` counts the basins alone.
pub fn basin_name(index: Size) -> Text { "Basin {basin_letters[index..index + 1]}" }

// `index` counts all of a sheet's bodies, of which the ships come first.
pub fn body_name(index: Size, ship_count: Size) -> Text {
  if index < ship_count { Vessel.all[index].title } else { basin_name(index - ship_count) }
}

pub fn name_of(voyage: Voyage, index: Size) -> Text { body_name(index, voyage.ship_count()) }
