// Tells a player when there's no point in going on.
import ./body { Body }
import ./height { Height }
import ./voyage { Move, Voyage }

part proofs/budget

// Trading only evens heights out. So a convoy of three, say, can never have more between them than
// the three highest things have now.
fn height_available(voyage: Voyage) -> Int {
  voyage.bodies.map(body => body.height).sorted().reversed()[..voyage.ship_count()].sum()
}

// If this is true the sheet can't be finished from here. If it's false, it still may not be.
pub fn is_out_of_height(voyage: Voyage) -> Bool {
  height_available(voyage) < voyage.ship_count() * voyage.terrain.harbor.level
}

// Whether the sheet is finished at any point in a run of moves. One that's refused is passed over.
pub spec fn is_finished_by(voyage: Voyage, moves: [Move]) -> Bool {
  if voyage.is_finished() { return true }
  move = moves.first() else return false
  is_finished_by(voyage.after(move) else voyage, moves[1..])
}

pub proof fn the_warning_is_never_a_false_alarm(voyage: Voyage, moves: [Move]) {
  claim if is_out_of_height(voyage) { not is_finished_by(voyage, moves) }

  spec mark = highest_first(voyage)[voyage.ship_count() - 1]
  the_highest_have_all_the_surplus(voyage)
  if is_finished_by(voyage, moves) { finishing_takes_surplus(voyage, moves, mark) }
}
