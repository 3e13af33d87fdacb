import ./body { ship_at }
import ./twelve { the_twelve }

test "a plan gives the ships in order, then the basins, and the terrain" {
  voyage = read_plan("""
    .AA.=.
    ....._
    .....#
    2.1..#
    """)

  basin = Body { kind: :basin, first: 1, last: 2, height: 3 * meter }
  expect voyage.bodies == [ship_at(2, 0), ship_at(0, 0), basin]
  expect voyage.terrain.harbor == Harbor { first: 5, last: 5, level: 2 * meter }
  expect voyage.terrain.blocks == [
    Block { column: 5, bottom: 0, top: 2 * meter },
    Block { column: 4, bottom: 3 * meter, top: 4 * meter, material: :bridge },
  ]
}

fn cell_at(voyage: Voyage, column: Int, height: Int) -> u8 {
  for block in voyage.terrain.blocks {
    if block.column == column and block.bottom <= height < block.top {
      return if block.material == :rock { '#' } else { '=' }
    }
  }

  for index, body in voyage.bodies {
    if body.first <= column <= body.last and body.height == height {
      return if body.kind == :ship { "1234"[index] } else { "ABCDEF"[index - voyage.ship_count()] }
    }
  }

  harbor = voyage.terrain.harbor
  if harbor.first <= column <= harbor.last and harbor.level == height { '_' } else { '.' }
}

// A ship that the reader missed would be left behind by a method that still seemed to finish.
test "every sheet has just what its plan shows, cell for cell" {
  plan = the_twelve[each(0..the_twelve.size)].plan
  (voyage, lines) = (read_plan(plan), plan.lines())
  for index, line in lines {
    for column, cell in line.bytes {
      expect cell_at(voyage, column, (lines.size - 1 - index) * meter) == cell
    }
  }
}
