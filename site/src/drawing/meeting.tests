import ../rules/plan { read_plan }
import ./reading { outlines, words }

test "a proposal has the meeting level, and what each side gains or loses" {
  marks = proposal(read_plan("..A.\n....\n....\n1...\n#.._"), 1)
  expect words(marks) == ["2.5 m", "+1.5 m", "-1.5 m"]
  expect outlines(marks, :dashed) == ["M84 572H1236"]

  // Both arrowheads have their tips on that line.
  expect marks.count(mark => mark is :shape(it) and it.outline.contains(" 572l")) == 2
}

test "a refusal has a reason, and no dashed line" {
  (plan, reason) =
    each(("1.2_", "ALREADY LEVEL"), ("1#A_", "NO VIEW"), ("1...\n#..2\n#_.#", "NO ROOM"))
  marks = proposal(read_plan(plan), 1)
  expect words(marks) == [reason] and outlines(marks, :dashed) == []
}

test "the reason stays on the paper for a ship in the top row" {
  marks = proposal(read_plan("1.2_" + "\n....".repeat(17)), 1)
  expect marks.any(mark => mark is :label(it) and it.at.y >= it.size / 2.0)
}
