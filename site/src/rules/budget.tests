import ./body { Body, ship_at }
import ./height { meter }
import ./method { moves_of }
import ./plan { read_plan }
import ./twelve { the_twelve }
import ./terrain { Harbor, Terrain }

test "no method is ever called hopeless, even one with nothing to spare" {
  sheet = the_twelve[each(0..the_twelve.size)]
  var voyage = read_plan(sheet.plan)
  for move in moves_of(sheet) { expect voyage.make(move) and not is_out_of_height(voyage) }
}

test "no move adds to the height that's available" (sheet: u8, choices: List<(u8, u8)>) {
  var voyage = read_plan(the_twelve[Int(sheet) % the_twelve.size].plan)
  for (kind, target) in choices {
    index = Int(target) % voyage.bodies.size
    moves = [Move.open_sluice(index), :take_helm(index), :sail(:right), :sail(:left), :sink]
    before = height_available(voyage)
    _ = voyage.make(moves[kind % 5])
    expect height_available(voyage) <= before
  }
}

test "the warning comes as soon as the two highest are a unit short of two berths" {
  shortfall = each(0, 1)
  terrain = Terrain { blocks: [], harbor: Harbor { first: 9, last: 9, level: 5 * meter } }
  basin = Body { kind: :basin, first: 4, last: 5, height: 7 * meter - shortfall }
  voyage = Voyage.begin(terrain, [ship_at(0, meter), ship_at(1, 3 * meter), basin])
    else panic("there's room")
  expect is_out_of_height(voyage) == (shortfall == 1)
}
