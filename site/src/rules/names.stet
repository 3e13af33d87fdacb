// What the ships and basins on a sheet are called.
import ./voyage { Voyage }

// A plan's ships are these, in this order.
pub table Vessel | title: Str    | cargo: Str {
  patience       | "Patience"    | "containers"
  aggregate      | "Aggregate"   | "gravel"
  prudence       | "Prudence"    | "vinegar"
  forbearance    | "Forbearance" | "timber"
}

pub const basin_letters = "ABCDEF"

fn basin_letter(voyage: Voyage, index: Size) -> Text {
  position = index - voyage.ship_count()
  basin_letters[position..position + 1]
}

pub fn name_of(voyage: Voyage, index: Size) -> Text {
  if voyage.bodies[index].kind == :ship { return Vessel.all[index].title }
  "Basin {basin_letter(voyage, index)}"
}
