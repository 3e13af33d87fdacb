import ../rules/plan { read_plan }

test "a body is drawn at the middle of its columns, 36 units up for each meter" {
  places = read_plan(".AA.\n....\n1.._").bodies.map(place_of)
  expect places == [Point { x: 120.0, y: 662.0 }, Point { x: 228.0, y: 590.0 }]
}

test "ships edge apart only when they share a place, and keep their level" {
  (here, next_door) = (Point { x: 100.0, y: 50.0 }, Point { x: 172.0, y: 50.0 })
  expect spread_out([here, next_door], 0) == here
  expect spread_out([here, here], 0) == Point { x: 117.0, y: 50.0 }
  expect spread_out([here, here], 1) == Point { x: 83.0, y: 50.0 }
}
