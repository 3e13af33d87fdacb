// Every sheet comes with the engineer's method, which is a way to finish it.
//
//     < >  sail                  1 to 4  take that ship's helm
//     v    fall another meter    @A, @2  open a sluice to that basin or ship
import ./budget { is_finished_by }
import ./names { basin_letters }
import ./plan { read_plan }
import ./twelve { Standard, the_twelve }
import ./voyage { Move, Voyage }

// Every sheet can be finished with the whole convoy. The build works this out by playing them all.
const unfinishable_sheets = the_twelve.count(sheet => not is_finished_by_method(sheet))
claim unfinishable_sheets == 0

pub fn moves_of(sheet: Standard) -> List<Move> {
  read_method(sheet.method, read_plan(sheet.plan).ship_count())
}

pub fn read_method(method: Str, ship_count: Size) -> List<Move> {
  var moves = List<Move>(), names_partner = false
  for mark in method.bytes {
    match mark {
      '<' => moves.push(:sail(:left))
      '>' => moves.push(:sail(:right))
      'v' => moves.push(:sink)
      'A'..='F' => moves.push(:open_sluice(ship_count + (mark - 'A')))
      '1'..='4' if names_partner => moves.push(:open_sluice(mark - '1'))
      '1'..='4' => moves.push(:take_helm(mark - '1'))
      else => {}
    }

    names_partner = mark == '@'
  }

  moves
}

pub fn write_method(moves: [Move], ship_count: Size) -> Text {
  var method = ""
  for move in moves {
    method.add(match move {
      :sail(:left) => "<"
      :sail(:right) => ">"
      :sink => "v"
      :take_helm(ship) => "{ship + 1}"
      :open_sluice(ship) if ship < ship_count => "@{ship + 1}"
      :open_sluice(basin) => "@{Char(basin_letters[basin - ship_count])}"
    })
  }

  method
}

// How many sluices the method opens. It may be possible to do better.
pub fn estimate_for(method: Str) -> Int { method.bytes.count(mark => mark == '@') }

fn is_finished_by_method(sheet: Standard) -> Bool {
  claim if result { is_finished_by(read_plan(sheet.plan), moves_of(sheet)) }

  ends_at_the_finish(read_plan(sheet.plan), moves_of(sheet))
}

// No move may be refused, or left over.
pub fn ends_at_the_finish(voyage: Voyage, moves: [Move]) -> Bool {
  claim if result { is_finished_by(voyage, moves) }

  move = moves.first() else return voyage.is_finished()
  next = voyage.after(move) else return false
  not voyage.is_finished() and ends_at_the_finish(next, moves[1..])
}
