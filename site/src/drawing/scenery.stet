// The parts of the drawing that don't move: the grid, the height scale, the rock and the bridges.
import ../rules/height { meter, sheet_columns, sheet_rows }
import ../rules/terrain { Block, Material, Spot, Terrain }
import ./marks {
  Mark, box, column_width, datum, label, left_edge, meter_height, right_edge, shape, top_edge, x_of,
  y_of,
}

// Every surface that can be sailed on has this much water on it.
pub const water_depth = 7.0

const ground_depth = 34.0
const hatch_spacing = 12.0

pub fn scenery(terrain: Terrain) -> List<Mark> {
  grid() + height_scale() + rock(terrain) + bridges(terrain) + water(terrain)
}

fn grid() -> List<Mark> {
  var lines = ""
  for row in 0..=sheet_rows { lines.add("M{left_edge} {y_of(row * meter)}H{right_edge}") }
  for column in 0..=sheet_columns { lines.add("M{x_of(column)} {top_edge}V{datum}") }
  [shape(lines, :grid)]
}

fn height_scale() -> List<Mark> {
  x = left_edge - 16.0
  var marks: List<Mark> = [shape(box(x, top_edge, x + 6.0, datum), :thin)]
  for row in 0..=sheet_rows by 2 {
    y = y_of(row * meter)
    marks.push(label("{row} m", x - 9.0, y, size: 11.0, align: :end, pen: :thin))
    if row < sheet_rows {
      marks.push(shape(box(x, y - meter_height, x + 6.0, y), none, fill: :ink))
    }
  }

  marks
}

// Below the sheet, everything is rock.
fn material_at(terrain: Terrain, column: Int, row: Int) -> Material? {
  if row < 0 { return :rock }
  terrain.blocks.first_where(
    it => it.column == column and it.bottom <= row * meter < it.top
  )?.material
}

fn rock(terrain: Terrain) -> List<Mark> {
  var hatching = hatch(left_edge, datum, right_edge, datum + ground_depth)
  for block in terrain.blocks.filter(it => it.material == :rock) {
    left = x_of(block.column)
    hatching.add(hatch(left, y_of(block.top), left + column_width, y_of(block.bottom)))
  }

  [shape(hatching, :faint), shape(rock_outline(terrain), :bold)]
}

// Along each line, x + y is a multiple of the spacing, so neighboring patches join up.
fn hatch(left: F64, top: F64, right: F64, bottom: F64) -> Text {
  var lines = "", sum = ((left + top) / hatch_spacing).ceil() * hatch_spacing
  while sum < right + bottom {
    (from, to) = (max(left, sum - bottom), min(right, sum - top))
    lines.add("M{from} {sum - from}L{to} {sum - to}")
    sum += hatch_spacing
  }

  lines
}

// Every edge that has rock on just one side.
fn rock_outline(terrain: Terrain) -> Text {
  var edges = ""
  for column in 0..sheet_columns {
    for row in 0..sheet_rows {
      corner = "M{x_of(column)} {y_of(row * meter)}"
      is_rock = material_at(terrain, column, row) == :rock
      is_rock_below = material_at(terrain, column, row - 1) == :rock
      is_rock_to_left = material_at(terrain, max(column - 1, 0), row) == :rock
      if is_rock != is_rock_below { edges.add("{corner}h{column_width}") }
      if is_rock != is_rock_to_left { edges.add("{corner}v{-meter_height}") }
    }
  }

  edges
}

fn bridges(terrain: Terrain) -> List<Mark> {
  spans = terrain.blocks.filter(block => block.material == :bridge)
  lowest = spans.map(block => block.bottom).min() else return []
  piers = spans.filter(block => block.bottom == lowest).map(block => pier(terrain, block))
  piers + spans.flat_map(truss)
}

// A pier stands behind the channel, so it's drawn faintly and stops nothing.
fn pier(terrain: Terrain, block: Block) -> Mark {
  middle = x_of(block.column) + column_width / 2.0
  foot = y_of(terrain.ground_below(Spot { column: block.column, height: block.bottom }))
  shape(box(middle - 7.0, y_of(block.bottom), middle + 7.0, foot), :faint)
}

fn truss(block: Block) -> List<Mark> {
  (left, right) = (x_of(block.column), x_of(block.column + 1))
  var marks = List<Mark>()
  for row in block.bottom / meter..block.top / meter {
    (top, bottom) = (y_of((row + 1) * meter), y_of(row * meter))
    web = "M{left} {bottom - 5.0}L{(left + right) / 2.0} {top + 5.0}L{right} {bottom - 5.0}"
    marks.push(shape(box(left, top, right, bottom), :medium, fill: :wash))
    marks.push(shape(box(left, top + 5.0, right, bottom - 5.0) + web, :thin))
  }

  marks
}

fn water(terrain: Terrain) -> List<Mark> {
  var marks = List<Mark>()
  for column in 0..sheet_columns {
    for row in 0..sheet_rows {
      if material_at(terrain, column, row) is none
          and material_at(terrain, column, row - 1) == :rock {
        marks += pool(x_of(column), x_of(column + 1), y_of(row * meter))
      }
    }
  }

  marks
}

pub fn pool(left: F64, right: F64, floor: F64) -> List<Mark> {
  surface = floor - water_depth
  ripples = "q6 3 12 0".repeat(((right - left) / 12.0).round().to_int_clamped(0, 100))
  [
    shape(box(left, surface + 1.0, right, floor), none, fill: :wash),
    shape("M{left} {surface}{ripples}", :thin),
  ]
}
