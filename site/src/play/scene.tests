import random
import ../drawing/fixtures { fixtures }
import ../drawing/reading { extent_of, words }
import ../rules/layout { Layout, blank, cell, span }
import ../rules/plan { read_plan }
import ../rules/voyage { Voyage }
import ./driving { run }

test "a wreck takes the ship's place, and its revision stays when the ship comes back" {
  var session = Session(read_plan("1..\n#..\n#..\n#..\n#._"))
  session.sail(:right)
  for _ in 0..10 { session.advance(1.0) }
  expect words(scene(session)) == ["DROP 4 m", "2 PCS.", "A", "REV. A"]
  session.undo()
  expect words(scene(session)) == ["REV. A", "4 m", "1"]
}

test "a refusal is drawn only for a partner that the player aimed at" {
  var session = Session(read_plan("1.2_"))
  expect not words(scene(session)).has("ALREADY LEVEL")
  session.aim(:higher)
  expect words(scene(session)).has("ALREADY LEVEL")
}

fn high_layout(height: Int) -> Layout {
  basins = [span(2, 9, height), span(4, 6, 6), span(4, 6, 6)]
  Layout { ..blank, ships: [cell(2, height)], basins, harbor: span(7, 9, height) }
}

test "the helm's mark, the crane and the flag are on the paper at 16 m and 17 m" {
  start = high_layout(each(16, 17)).start()
  for mark in fixtures(start) + scene(Session(start)) { expect extent_of(mark).is_on_paper() }
}

// The basins whose names are whole on the paper, with nothing solid painted over them.
fn readable_names(marks: [Mark]) -> List<Text> {
  var names = List<Text>()
  for index, mark in marks {
    :label(name) = mark else continue
    if not name.text.starts_with("BASIN") { continue }
    own = extent_of(mark)
    is_hidden = marks[index + 1..].any(later => {
      if later is :shape(it) and it.fill != :paper { return false }
      over = extent_of(later)
      over.left < own.right
        and own.left < over.right
        and over.top < own.bottom
        and own.top < over.bottom
    })

    if own.is_on_paper() and not is_hidden { names.push(name.text[..7]) }
  }

  names
}

test "two basins that share their cells both show their names, whichever is aimed at" {
  var session = Session(high_layout(17).start())
  session.choose(each(1, 2, 3))
  expect readable_names(scene(session)) == ["BASIN A", "BASIN B", "BASIN C"]
}

test "at every height, all that's drawn is on the paper, and none of it is left out" {
  (height, helm) = (each(0..18), each(0..4))
  start = convoy_at(height)
  var session = Session(start)
  session.take_helm(helm)
  marks = fixtures(start) + scene(session)
  for mark in marks { expect extent_of(mark).is_on_paper() }

  // These are the flag and the helm's mark.
  solid = marks.filter(mark => mark is :shape(it) and it.fill == :ink).map(extent_of)
  expect solid.map(it => it.right - it.left) == [24.0, 14.0]
  expect solid.all(it => it.bottom - it.top >= 10.0)
}

fn convoy_at(height: Int) -> Voyage {
  ships = [1, 2, 15, 16].map(column => cell(column, height))
  Layout { ..blank, ships, basins: [span(5, 7, height)], harbor: span(14, 16, height) }.start()
}

test "however basins are crowded together, and wherever they glide, each name can be read" (
  seed: u32,
) {
  var rng = random.new(seed)
  (column, foot) = (4 + rng.below(11), [0, 8, 15][rng.below(3)])
  basins = List.filled_by(1 + rng.below(6), _ => {
    first = column + rng.below(2)
    span(first, first + rng.below(2), foot + rng.below(3))
  })

  layout = Layout { ..blank, ships: [cell(1, foot)], basins, harbor: span(2, 2, 5) }
  var session = Session(layout.start())
  for _ in 0..30 {
    expect readable_names(scene(session)).size == basins.size
    session.pick(1 + rng.below(basins.size))
    run(edit session, 0.2)
  }
}

test "a name that has to move keeps clear of a ship, and of the paper's edge" {
  (column, height) = each((5, 3), (1, 0), (16, 0), (16, 17))
  basins = List.filled(6, span(column, column, height))
  layout = Layout { ..blank, ships: [cell(5, 0)], basins, harbor: span(9, 9, 0) }
  expect readable_names(scene(Session(layout.start()))).size == 6
}
