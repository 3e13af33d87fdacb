// A sheet of a player's own. Whether it comes from the draft, a link or the browser's storage, the
// only way to make one is through the check here.
import json { Json }
import unicode
import ./budget { is_finished_by }
import ./layout { Layout }
import ./method { ends_at_the_finish, read_method, write_method }
import ./voyage { Move, Voyage }

pub const max_title = 30
pub const max_note = 120
pub const max_notes = 3
pub const max_moves = 1000

// All that a sheet holds, which may or may not pass the check.
pub data Design is Json { title: Text, notes: List<Text>, layout: Layout, method: Text }

// Names it if its title is blank, and leaves off its blank notes.
pub fn Design.tidied(take self) -> Design {
  if is_blank(@title) { @title = "Untitled" }
  @notes.retain(note => not is_blank(note))
  self
}

fn is_blank(text: Str) -> Bool { unicode.trim(text).is_empty() }

pub type Issued {
  pub readonly design: Design,
  pub readonly start: Voyage,
  pub readonly moves: List<Move>,
}
  // It starts as it was drawn, and its method finishes it with the whole convoy.
  claim @start.bodies == @design.layout.bodies() and @start.terrain == @design.layout.terrain()
  claim @moves == read_method(@design.method, @start.ship_count())
  claim is_finished_by(@start, @moves) and not @start.is_finished()
  // It keeps to every limit.
  claim @design.layout.ships.size <= 4 and @design.layout.basins.size <= 6 and @moves.size <= 1000
  claim @design.title.char_count() <= 30 and @design.notes.size <= 3
  claim every note in @design.notes { note.char_count() <= 120 }

// Returns none if the design fails its check.
pub fn Issued.from(design: Design) -> Issued? {
  claim if result is some(sheet) { sheet.design == design }

  if design.title.char_count() > max_title or design.notes.size > max_notes { return none }
  if design.notes.any(note => note.char_count() > max_note) { return none }
  start = design.layout.start() catch _ { return none }
  moves = read_method(design.method, start.ship_count())
  if moves.size > max_moves or not ends_at_the_finish(start, moves) { return none }

  // A sheet can be written in only one way, so two are the same just when their designs are equal.
  if design != design.tidied() or design.method != write_method(moves, start.ship_count()) {
    return none
  }

  Issued { design, start, moves }
}
