import ./body { ship_at }

test "a plan gives the ships in order, then the basins, and the terrain" {
  voyage = read_plan("""
    .AA.=.
    ....._
    .....#
    2.1..#
    """)

  basin = Body { kind: :basin, first: 1, last: 2, height: 3 * meter }
  expect voyage.bodies == [ship_at(2, 0), ship_at(0, 0), basin]
  expect voyage.terrain.harbor == Harbor { first: 5, last: 5, level: 2 * meter }
  expect voyage.terrain.blocks == [
    Block { column: 5, bottom: 0, top: 2 * meter },
    Block { column: 4, bottom: 3 * meter, top: 4 * meter, material: :steel },
  ]
}
