import ./plan { read_plan }

fn after(plan: Str, moves: [Move]) -> Voyage {
  var voyage = read_plan(plan)
  for move in moves { expect voyage.make(move) }
  voyage
}

test "a ship can't climb a step, pass a gap of one meter or leave the sheet" {
  var voyage = read_plan(each("..\n1#_", ".=\n1._"))
  expect not voyage.make(:sail(:right))
  expect not voyage.make(:sail(:left))
}

const cliffs = """
  .1..
  _#..
  ##..
  ##..
  ##.2
  """

test "a ship survives a drop of 3 m" {
  voyage = after(cliffs, [:sail(:left)])
  expect voyage.is_berthed(0) and not voyage.is_finished()
  expect after("1.\n#.\n#.\n#_", [:sail(:right), :sink, :sink]).is_finished()
}

test "a drop of 4 m is a wreck, after which nothing moves" {
  var voyage = after(cliffs, [:sail(:right), :sink, :sink, :sink])
  expect voyage.footing == :wrecked(4 * meter) and voyage.ship() == ship_at(2, 0)
  expect not voyage.make(each(Move.sink, Move.sail(:right), Move.take_helm(1)))
}

test "a wreck in the harbor isn't a delivery" {
  expect not after("1.\n#.\n#.\n#.\n#_", [:sail(:right), :sink, :sink, :sink]).is_finished()
}

test "a falling ship can't be steered or abandoned" {
  var voyage = after(cliffs, [:sail(:right)])
  expect voyage.ship() == ship_at(2, 3 * meter)
  expect not voyage.make(each(Move.sail(:right), Move.take_helm(1)))
}

test "a basin catches a ship and carries it, but has no helm" {
  var voyage = after("1...\n#AA_\n#..#", [:sail(:right), :sail(:right)])
  expect voyage.ship() == ship_at(2, meter) and voyage.footing == :steady
  expect not voyage.make(:take_helm(1))
}

test "a basin between two meters catches a ship that's already falling" {
  plan = "2..\n#..\n#AA\n#..\n#._\n#.1"
  voyage = after(plan, [:open_sluice(2), :take_helm(1), :sail(:right), :sink, :sink, :sink])
  expect voyage.ship() == ship_at(1, 3 * meter / 2) and voyage.footing == :wrecked(5 * meter)
}

test "a sluice in midair ends a fall that would have been a wreck" {
  plan = "1..\n#..\n#..\n#..\n#..\n#..\n#A_"
  voyage = after(plan, [:sail(:right), :sink, :sink, :sink, :open_sluice(1)])
  expect voyage.bodies.map(body => body.height) == [meter, meter]
  expect voyage.footing == :steady and voyage.sluices == 1
}

test "a ship keeps its level when its basin is drawn away" {
  plan = "AA.\n...\n...\n...\n12_"
  voyage = after(plan, [:open_sluice(2), :take_helm(1), :open_sluice(2)])
  expect voyage.bodies.map(body => body.height) == [2 * meter, meter, meter]
}
