// Tells a player when there's no point in going on.
import ./voyage { Voyage }

// Trading only evens heights out. So a convoy of three, say, can never have more between them than
// the three highest things have now.
fn height_available(voyage: Voyage) -> Int {
  voyage.bodies.map(body => body.height).sorted().reversed()[..voyage.ship_count()].sum()
}

// If this is true the sheet can't be finished from here. If it's false, it still may not be.
pub fn is_out_of_height(voyage: Voyage) -> Bool {
  height_available(voyage) < voyage.ship_count() * voyage.terrain.harbor.level
}
