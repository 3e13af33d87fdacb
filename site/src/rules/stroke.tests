import ./layout { blank, cell, span }

pub fn stroke(tool: Tool, from: (Int, Int), to: (Int, Int)) -> Stroke {
  Stroke { tool, from: cell(from.0, from.1), to: cell(to.0, to.1) }
}

pub fn drawn(strokes: [Stroke]) -> Layout {
  var layout = blank
  for next in strokes { layout = next.drawn_on(layout) }
  layout
}

// One sluice and nine sails to the right finish this.
pub fn first_layout() -> Layout {
  drawn([
    stroke(:ship, (4, 0), (4, 0)),
    stroke(:harbor, (3, 0), (5, 0)),
    stroke(:rock, (9, 0), (16, 3)),
    stroke(:harbor, (13, 4), (15, 4)),
    stroke(:basin, (8, 8), (4, 6)),
  ])
}

expect first_layout().basins == [span(4, 8, 8)] and first_layout().harbor == span(13, 15, 4)
expect first_layout().ground[3..5] == ["........########", "................"]
expect drawn([stroke(:ship, (2, 3), (9, 9))]).ships == [cell(2, 3)]

test "layouts that look alike are equal, however their rock was filled" {
  piecemeal = [
    stroke(:bridge, (1, 0), (3, 3)),
    stroke(:rock, (2, 3), (1, 2)),
    stroke(:rock, (1, 0), (2, 1)),
    stroke(:erase, (3, 9), (3, 0)),
  ]
  expect drawn(piecemeal) == drawn([stroke(:rock, (1, 0), (2, 3))])
}

// In this model, everything that's drawn is a tool and a list of cells.
fn cells_between(from: Cell, to: Cell) -> List<Cell> {
  List.filled_by(16 * 18, index => cell(index % 16 + 1, index / 16)).filter(it => {
    (it.column - from.column) * (it.column - to.column) <= 0
      and (it.height - from.height) * (it.height - to.height) <= 0
  })
}

fn modeled(strokes: [Stroke]) -> List<(Tool, List<Cell>)> {
  var things = List<(Tool, List<Cell>)>()
  for next in strokes {
    cells = cells_between(next.from, next.to)
    if next.tool == :harbor { things.retain(((tool, _)) => tool != :harbor) }
    match next.tool {
      :erase => things.retain(((_, own)) => not own.any(it => cells.has(it)))
      :ship => things.push((next.tool, [next.from]))
      :basin | :harbor =>
        things.push((next.tool, cells.filter(it => it.height == next.from.height)))
      :rock | :bridge => {
        things.retain(((tool, own)) => tool is not :rock | :bridge or not cells.has(own[0]))
        for one in cells { things.push((next.tool, [one])) }
      }
    }
  }

  things
}

fn cells_of(it: Span) -> List<Cell> {
  cells_between(cell(it.first, it.height), cell(it.last, it.height))
}

test "any strokes draw what a plain model does, in the same order" (strokes: List<Stroke>) {
  (layout, things) = (drawn(strokes), modeled(strokes))
  for tool in [Tool.ship, :basin, :harbor] {
    found: List<List<Cell>> = match tool {
      :ship => layout.ships.map(it => cells_between(it, it))
      :basin => layout.basins.map(cells_of)
      else => if layout.harbor is some(it) { [cells_of(it)] } else { [] }
    }

    expect found == things.filter(thing => thing.0 == tool).map(thing => thing.1)
  }

  var marks = List.filled(16 * 18, u8('.'))
  for (tool, cells) in things {
    if tool is :rock | :bridge {
      marks[16 * cells[0].height + cells[0].column - 1] = if tool == :rock { '#' } else { '=' }
    }
  }

  expect layout.ground.join("").bytes == marks
}
