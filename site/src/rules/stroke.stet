// One drag of the pen, and what it does to a layout.
import ./layout { Cell, GridHeight, Layout, Span }

pub table Tool | label: Str {
  rock         | "Rock"
  bridge       | "Bridge"
  ship         | "Ship"
  basin        | "Basin"
  harbor       | "Harbor"
  erase        | "Erase"
}

pub data Stroke { tool: Tool, from: Cell, to: Cell }

// The lower left and upper right of the cells that it covers.
pub fn Stroke.corners(self) -> (Cell, Cell) {
  far = match @tool {
    :ship => @from
    :basin | :harbor => Cell { column: @to.column, height: @from.height }
    :rock | :bridge | :erase => @to
  }

  (
    Cell { column: min(@from.column, far.column), height: min(@from.height, far.height) },
    Cell { column: max(@from.column, far.column), height: max(@from.height, far.height) },
  )
}

// The result may have a fault.
pub fn Stroke.drawn_on(self, take layout: Layout) -> Layout {
  match @tool {
    :rock => @fill(edit layout, "#")
    :bridge => @fill(edit layout, "=")
    :ship => layout.ships.push(@from)
    :basin => layout.basins.push(@span_at(@from.height))
    :harbor => layout.harbor = @span_at(@from.height)
    :erase => {
      @fill(edit layout, ".")
      layout.ships.retain(ship => {
        not @touches(Span { first: ship.column, last: ship.column, height: ship.height })
      })

      layout.basins.retain(basin => not @touches(basin))
      if layout.harbor is some(harbor) and @touches(harbor) { layout.harbor = none }
    }
  }

  layout
}

fn Stroke.span_at(self, height: GridHeight) -> Span {
  (low, high) = @corners()
  Span { first: low.column, last: high.column, height }
}

fn Stroke.fill(self, edit layout: Layout, mark: Str) {
  (low, high) = @corners()
  for height in low.height..=high.height { layout.fill(@span_at(height), mark) }
}

fn Stroke.touches(self, span: Span) -> Bool {
  (low, high) = @corners()
  low.height <= span.height <= high.height and span.first <= high.column and low.column <= span.last
}
