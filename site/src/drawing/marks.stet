// A drawing is a list of marks, which are plain values. Only painter.stet touches a canvas, so a
// test can read back any line or figure.
import ../rules/height { Height, meter, sheet_columns, sheet_rows }
import ./lettering { width_of }

pub const paper_width = 1250.0
pub const paper_height = 712.0

// What would run off the paper is kept this far inside its edge.
pub const paper_margin = 2.0

pub const column_width = 72.0
pub const meter_height = 36.0

// The edges of the part of the paper that ships can reach.
pub const left_edge = 84.0
pub const right_edge = left_edge + F64(sheet_columns) * column_width
pub const top_edge = 14.0
pub const datum = top_edge + F64(sheet_rows) * meter_height

pub data Point { x: F64 = 0.0, y: F64 = 0.0 }

// The left side of a column.
pub fn x_of(column: Int) -> F64 { left_edge + F64(column) * column_width }

pub fn y_of(height: Height) -> F64 { datum - F64(height) / F64(meter) * meter_height }

// There's only white ink, so pens differ in weight and in how their lines are broken.
pub table Pen | width: F64 | opacity: F64 | dash: F64 | gap: F64 {
  broad       | 7.0        | 1.0          | 0.0       | 0.0
  bold        | 2.6        | 1.0          | 0.0       | 0.0
  medium      | 1.7        | 1.0          | 0.0       | 0.0
  thin        | 1.2        | 0.8          | 0.0       | 0.0
  faint       | 1.0        | 0.36         | 0.0       | 0.0
  grid        | 1.0        | 0.09         | 0.0       | 0.0
  dashed      | 2.6        | 1.0          | 15.0      | 9.0
  dotted      | 2.2        | 0.9          | 0.1       | 7.0
  phantom     | 1.2        | 0.6          | 4.0       | 4.0
}

// Filling a shape with paper hides what's behind it, and a wash is a thin coat of ink.
pub type Fill = open | paper | wash | ink

// `outline` is in SVG's path notation. It's mirrored, turned and then moved to `at`.
pub data Shape {
  outline: Text,
  pen: Pen?,
  fill: Fill = :open,
  at: Point = Point {},
  angle: F64 = 0.0,
  is_mirrored: Bool = false,
}

pub table Align | share: F64 {
  start         | 0.0
  middle        | 0.5
  end           | 1.0
}

// `size` is the height of a capital, and `at` is level with its middle.
pub data Label { text: Text, at: Point, size: F64, align: Align, pen: Pen, has_backing: Bool }

pub type Mark = shape(Shape) | label(Label)

pub fn shape(outline: Str, pen: Pen?, fill: Fill = :open, at: Point = Point {}) -> Mark {
  :shape(Shape { outline, pen, fill, at })
}

// Lettering that would run off the side of the paper is moved in.
pub fn label(
  text: Str,
  x: F64,
  y: F64,
  size: F64 = 12.0,
  align: Align = :middle,
  pen: Pen = :medium,
  has_backing: Bool = true,
) -> Mark {
  width = width_of(text, size)
  leftmost = paper_margin + width * align.share
  rightmost = paper_width - paper_margin - width * (1.0 - align.share)
  at = Point { x: x.clamp(leftmost, rightmost), y }
  :label(Label { text, at, size, align, pen, has_backing })
}

pub fn box(left: F64, top: F64, right: F64, bottom: F64) -> Text {
  "M{left} {top}H{right}V{bottom}H{left}Z"
}

pub fn circle(x: F64, y: F64, radius: F64) -> Text {
  half = "A{radius} {radius} 0 0 0"
  "M{x - radius} {y}{half} {x + radius} {y}{half} {x - radius} {y}"
}
