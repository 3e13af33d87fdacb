// Why the warning is never a false alarm. Draw a mark at any height, and call all that stands
// above it the surplus. No move adds to that, and a finished convoy needs a certain amount of it.
// With the mark at the lowest of the heights that are counted as available, the warning says that
// there's less than that amount.
part of budget

spec fn surplus(bodies: [Body], mark: Int) -> Int { bodies.sum(body => max(body.height - mark, 0)) }

spec fn highest_first(voyage: Voyage) -> [Height] {
  voyage.bodies.map(body => body.height).sorted().reversed()
}

proof fn no_move_adds_surplus(before: Voyage, move: Move, after: Voyage, mark: Int) {
  require before.after(move) == after

  claim surplus(after.bodies, mark) <= surplus(before.bodies, mark)
  claim after.ship_count() == before.ship_count()
}

proof fn ships_at_a_level_have_surplus(bodies: [Body], level: Int, mark: Int) {
  require every body in bodies { body.kind == :basin or body.height == level }

  claim bodies.count(body => body.kind == :ship) * (level - mark) <= surplus(bodies, mark)

  if bodies.size > 0 { ships_at_a_level_have_surplus(bodies[1..], level, mark) }
}

proof fn finishing_takes_surplus(voyage: Voyage, moves: [Move], mark: Int) {
  require is_finished_by(voyage, moves)

  claim voyage.ship_count() * (voyage.terrain.harbor.level - mark) <= surplus(voyage.bodies, mark)

  if voyage.is_finished() {
    ships_at_a_level_have_surplus(voyage.bodies, voyage.terrain.harbor.level, mark)
  } else {
    if voyage.after(moves[0]) is some(next) { no_move_adds_surplus(voyage, moves[0], next, mark) }
    finishing_takes_surplus(voyage.after(moves[0]) else voyage, moves[1..], mark)
  }
}

proof fn the_highest_have_all_the_surplus(voyage: Voyage) {
  spec (heights, count) = (highest_first(voyage), voyage.ship_count())
  spec mark = heights[count - 1]

  claim surplus(voyage.bodies, mark) == height_available(voyage) - count * mark

  spec unsorted = voyage.bodies.map(body => body.height)
  prove surplus(voyage.bodies, mark) == unsorted.sum(height => max(height - mark, 0))
  prove is_permutation(heights, unsorted)
  permutation_sum(heights, unsorted, height => max(height - mark, 0))
  only_the_first_are_above(heights, count, mark)
  prove height_available(voyage) == heights[..count].sum()
}

proof fn only_the_first_are_above(heights: [Height], count: Int, mark: Int) {
  require 0 <= count <= heights.size
  require every index, height in heights {
    if index < count { height >= mark } else { height <= mark }
  }

  claim heights.sum(height => max(height - mark, 0)) == heights[..count].sum() - count * mark

  if count > 0 { only_the_first_are_above(heights[1..], count - 1, mark) }
}
