import random
import ./height { meter }
import ./method { moves_of }
import ./plan { read_plan }
import ./twelve { the_twelve }

expect [0, 25, 26, 27, 702].map(index => revision_letter(index)) == ["A", "Z", "AA", "AB", "AAA"]

test "one undo takes back a whole fall, and the wreck stays on record" {
  start = read_plan("1..\n#..\n#..\n#..\n#..\n##_")
  var logbook = Logbook(start)
  for move in [Move.sail(:right), :sink, :sink, :sink] { expect logbook.make(move) }
  logbook.undo()
  expect logbook.voyage == start and not logbook.can_undo()
  expect logbook.revisions
    == [Revision { ship: 0, from: 5 * meter, site: Spot { column: 1, height: meter } }]
  expect logbook.revisions[0].drop() == 4 * meter
}

test "a finished sheet can be undone, position by position, to its start" {
  sheet = the_twelve[each(0..the_twelve.size)]
  var logbook = Logbook(read_plan(sheet.plan)), positions = List<Voyage>()
  for move in moves_of(sheet) {
    if move != :sink { positions.push(logbook.voyage) }
    expect logbook.make(move)
  }

  expect not logbook.make(:sail(:left))
  for position in reverse positions {
    logbook.undo()
    expect logbook.voyage == position
  }

  expect not logbook.can_undo()
}

test "thousands of moves and a restart can all be undone" {
  var logbook = Logbook(read_plan("1.._"))
  for turn in 0..3001 {
    expect logbook.make(:sail(if turn % 2 == 0 { :right } else { :left }))
  }

  logbook.restart()
  expect logbook.voyage.ship().first == 0

  var steps = 0
  while logbook.can_undo() {
    logbook.undo()
    steps += 1
  }

  expect steps == 3002
}

test "a restart drops the moves of a round trip, though it has nothing else to take back" {
  var logbook = Logbook(read_plan("1.._"))
  expect logbook.make(:sail(:right)) and logbook.make(:sail(:left))
  logbook.restart()
  expect logbook.moves().is_empty()
  logbook.undo()
  expect logbook.moves() == [Move.sail(:right)]
}

type Step = make(Move) | restart | undo

// What a logbook should hold, kept in plain lists.
data Model {
  start: Voyage,
  now: Voyage,
  moves: List<Move> = [],
  earlier: List<(Voyage, List<Move>)> = [],
  wrecks: List<Revision> = [],
}

// Takes a step in both, and compares them.
fn take_step(edit logbook: Logbook, edit model: Model, step: Step) {
  match step {
    :make(move) => expect logbook.make(move) == model.make(move)
    :restart => {
      logbook.restart()
      if model.now != model.start and model.now.footing is not :wrecked(_) {
        model.earlier.push((model.now, model.moves))
      }

      model.now = model.start
      model.moves = []
    }
    :undo => {
      logbook.undo()
      if model.earlier.pop() is some((position, moves)) {
        model.now = position
        model.moves = moves
      }

      expect logbook.voyage.footing is not :wrecked(_)
    }
  }

  expect logbook.voyage == model.now and logbook.revisions == model.wrecks
  expect logbook.moves() == model.moves
  expect logbook.can_undo() == (model.earlier.size > 0)
  expect logbook.can_restart() == (model.now != model.start)
}

fn Model.make(edit self, move: Move) -> Bool {
  if @now.is_finished() { return false }
  next = @now.after(move) else return false
  if move != :sink { @earlier.push((@now, @moves)) }
  @moves.push(move)
  @now = next

  // The fall began at the height that an undo would go back to.
  if @now.footing is :wrecked(_) {
    from = @earlier[@earlier.size - 1].0.ship().height
    @wrecks.push(Revision { ship: @now.helm, from, site: @now.ship().spot() })
  }

  true
}

// Most falls are left to run on, or few would end in a wreck.
fn drawn_step(edit rng: random.Rng, voyage: Voyage) -> Step {
  if voyage.footing is :falling(_) and rng.below(6) > 0 { return :make(:sink) }
  body = rng.below(voyage.bodies.size)
  match rng.below(24) {
    0 => :restart
    1..=4 => :undo
    5..=9 => :make(:open_sluice(body))
    10..=11 => :make(:take_helm(body))
    12 => :make(:sink)
    13..=16 => :make(:sail(:left))
    else => :make(:sail(:right))
  }
}

// Plays some of a method, goes on at random, and then undoes it all. Returns each drawn step, with
// the position that it was taken in.
fn play_and_unwind(seed: Int) -> List<(Voyage, Step)> {
  var rng = random.new(seed), taken = List<(Voyage, Step)>()
  sheet = the_twelve[seed % the_twelve.size]
  (start, method) = (read_plan(sheet.plan), moves_of(sheet))
  var logbook = Logbook(start), model = Model { start, now: start }
  played = if rng.below(4) == 0 { method.size } else { rng.below(method.size) }
  for move in method[..played] { take_step(edit logbook, edit model, :make(move)) }
  for _ in 0..150 {
    step = drawn_step(edit rng, model.now)
    taken.push((model.now, step))
    take_step(edit logbook, edit model, step)
  }

  while model.earlier.size > 0 { take_step(edit logbook, edit model, :undo) }
  expect logbook.voyage == start
  taken
}

test "any mix of moves, falls, wrecks, restarts and undos unwinds to the start" (seed: u32) {
  _ = play_and_unwind(seed)
}

test "the drawn mixes undo and restart in midair, after a wreck and at the finish" {
  var taken = List<(Voyage, Step)>()
  for seed in 0..48 { taken += play_and_unwind(seed) }
  for wanted in [Step.undo, :restart] {
    positions = taken.filter(((_, step)) => step == wanted).map(((voyage, _)) => voyage)
    expect positions.any(voyage => voyage.footing is :falling(_))
    expect positions.any(voyage => voyage.footing is :wrecked(_) and voyage.helm > 0)
    expect positions.any(voyage => voyage.is_finished())
  }
}
