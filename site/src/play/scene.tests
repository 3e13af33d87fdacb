import ../drawing/reading { words }
import ../rules/plan { read_plan }

test "a wreck takes the ship's place, and its revision stays when the ship comes back" {
  var session = Session(read_plan("1..\n#..\n#..\n#..\n#._"))
  session.sail(:right)
  for _ in 0..10 { session.advance(1.0) }
  expect words(scene(session)) == ["DROP 4 m", "2 PCS.", "A", "REV. A"]
  session.undo()
  expect words(scene(session)) == ["REV. A", "4 m", "1"]
}

test "a refusal is drawn only for a partner that the player aimed at" {
  var session = Session(read_plan("1.2_"))
  expect not words(scene(session)).has("ALREADY LEVEL")
  session.aim(:higher)
  expect words(scene(session)).has("ALREADY LEVEL")
}
