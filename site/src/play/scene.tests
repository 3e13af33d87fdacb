import ../drawing/fixtures { fixtures }
import ../drawing/reading { extent_of, words }
import ../rules/layout { Layout, blank, cell, span }
import ../rules/plan { read_plan }

test "a wreck takes the ship's place, and its revision stays when the ship comes back" {
  var session = Session(read_plan("1..\n#..\n#..\n#..\n#._"))
  session.sail(:right)
  for _ in 0..10 { session.advance(1.0) }
  expect words(scene(session)) == ["DROP 4 m", "2 PCS.", "A", "REV. A"]
  session.undo()
  expect words(scene(session)) == ["REV. A", "4 m", "1"]
}

test "a refusal is drawn only for a partner that the player aimed at" {
  var session = Session(read_plan("1.2_"))
  expect not words(scene(session)).has("ALREADY LEVEL")
  session.aim(:higher)
  expect words(scene(session)).has("ALREADY LEVEL")
}

fn high_layout(height: Int) -> Layout {
  basins = [span(2, 9, height), span(4, 6, 6), span(4, 6, 6)]
  Layout { ..blank, ships: [cell(2, height)], basins, harbor: span(7, 9, height) }
}

test "the helm's mark, the crane and the flag are on the paper at 16 m and 17 m" {
  start = high_layout(each(16, 17)).start()
  for mark in fixtures(start) + scene(Session(start)) { expect extent_of(mark).is_on_paper() }
}

// The basins whose names are whole on the paper, with nothing solid painted over them.
fn readable_names(marks: [Mark]) -> List<Text> {
  var names = List<Text>()
  for index, mark in marks {
    :label(name) = mark else continue
    if not name.text.starts_with("BASIN") { continue }
    own = extent_of(mark)
    is_hidden = marks[index + 1..].any(later => {
      if later is :shape(it) and it.fill != :paper { return false }
      over = extent_of(later)
      over.left < own.right
        and own.left < over.right
        and over.top < own.bottom
        and own.top < over.bottom
    })

    if own.is_on_paper() and not is_hidden { names.push(name.text[..7]) }
  }

  names
}

test "two basins that share their cells both show their names, whichever is aimed at" {
  var session = Session(high_layout(17).start())
  session.choose(each(1, 2, 3))
  expect readable_names(scene(session)) == ["BASIN A", "BASIN B", "BASIN C"]
}
