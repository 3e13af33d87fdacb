// Draws a layout that may have no ship or harbor yet, and the pen that's working on it.
import ../rules/height { meter, sheet_columns, sheet_rows }
import ../rules/layout { Cell, Layout }
import ../rules/stroke { Stroke }
import ../rules/voyage { Voyage }
import ./fixtures { cloud, harbor_works }
import ./fleet { basins, fleet }
import ./marks {
  Mark, Point, box, column_width, datum, label, left_edge, meter_height, right_edge, shape,
  top_edge, x_of, y_of,
}
import ./positions { place_of }
import ./scenery { scenery }

pub fn sketch(layout: Layout) -> List<Mark> {
  (terrain, bodies) = (layout.terrain(), layout.bodies())
  var marks = scenery(terrain) + cloud(terrain, bodies)
  if layout.harbor is not none { marks += harbor_works(terrain.harbor) }
  if Voyage.begin(terrain, bodies) is some(start) {
    return marks + fleet(start, bodies.map(place_of), Set())
  }

  // There's no ship yet, so every body is a basin.
  marks + basins(bodies, bodies.map(place_of), [])
}

// The cell that's nearest to a point on the paper, so a drag can run off the edge of the grid.
pub fn cell_near(point: Point) -> Cell {
  Cell {
    column: ((point.x - left_edge) / column_width + 1.0).floor().to_int_clamped(1, sheet_columns),
    height: ((datum - point.y) / meter_height).floor().to_int_clamped(0, sheet_rows - 1),
  }
}

pub fn is_on_grid(point: Point) -> Bool {
  left_edge <= point.x <= right_edge and top_edge <= point.y <= datum
}

// The pen's guides run right across the grid, since a finger hides the cell itself.
pub fn pen_marks(pen: Cell) -> List<Mark> {
  x = x_of(pen.column) - column_width / 2.0
  y = y_of(pen.height * meter) - meter_height / 2.0
  [
    shape("M{left_edge} {y}H{right_edge}M{x} {top_edge}V{datum}", :phantom),
    shape(outline_of(pen, pen), :bold),
    label("{pen.column}", x, datum + 34.0, size: 14.0),
  ]
}

pub fn preview(stroke: Stroke) -> List<Mark> {
  (low, high) = stroke.corners()
  [shape(outline_of(low, high), :dashed, fill: :wash)]
}

fn outline_of(low: Cell, high: Cell) -> Text {
  box(
    x_of(low.column - 1),
    y_of((high.height + 1) * meter),
    x_of(high.column),
    y_of(low.height * meter),
  )
}
