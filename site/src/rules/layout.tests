import ./plan { read_plan }
import ./twelve { the_twelve }

pub fn cell(column: Int, height: Int) -> Cell { Cell { column, height } }
pub fn span(first: Int, last: Int, height: Int) -> Span { Span { first, last, height } }

test "a copy of any sheet starts just as that sheet does" {
  start = read_plan(the_twelve[each(0..the_twelve.size)].plan)
  expect layout_of(start).start() == start
}

test "play needs a ship, a harbor and somewhere to go" {
  var layout = blank
  expect layout.start() fails :no_ship
  layout.ships.push(cell(4, 0))
  expect layout.start() fails :no_harbor
  layout.harbor = span(3, 5, 0)
  expect layout.start() fails :already_berthed
  layout.ships.push(cell(4, 1))
  expect layout.start().bodies == [ship_at(3, 0), ship_at(3, meter)]
}

test "a basin fits a gap of one meter, and a ship doesn't" {
  var layout = Layout { ..blank, ships: [cell(1, 17)], basins: [span(1, 2, 9), span(2, 9, 0)] }
  layout.fill(span(9, 16, 1), "=")
  expect layout.fault() is none
  expect Layout { ..layout, ships: [cell(8, 0), cell(9, 0)] }.fault() == :no_room("Aggregate")
  layout.fill(span(9, 9, 0), "#")
  expect layout.fault() == :no_room("Basin B")
}
