import ../rules/plan { read_plan }
import ./positions { place_of }
import ./reading { words }

test "a basin is labeled with the height at which it's drawn" {
  voyage = read_plan(".A..\n..B.\n1.._")
  var places = voyage.bodies.map(place_of)
  places[2].y -= 18.0
  expect words(fleet(voyage, places, Set())) == ["BASIN A  2 m", "BASIN B  1.5 m", "1"]
}
