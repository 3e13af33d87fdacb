import ./lettering { width_of }
import ./marks { Mark, Pen, Point, circle, paper_height, paper_width, shape }

pub fn words(marks: [Mark]) -> List<Text> {
  marks.filter_map(mark => if mark is :label(it) { some(it.text) } else { none })
}

pub fn outlines(marks: [Mark], pen: Pen) -> List<Text> {
  marks.filter_map(mark => if mark is :shape(it) and it.pen == pen {
    some(it.outline)
  } else {
    none
  })
}

pub data Extent { left: F64, top: F64, right: F64, bottom: F64 }

pub fn Extent.is_on_paper(self) -> Bool {
  @left >= 0.0 and @top >= 1.0 and @right <= paper_width and @bottom <= paper_height
}

// The box round a label's letters, or round an upright shape.
pub fn extent_of(mark: Mark) -> Extent {
  match mark {
    :label(it) => {
      width = width_of(it.text, it.size)
      (left, top) = (it.at.x - width * it.align.share, it.at.y - it.size / 2.0)
      Extent { left, top, right: left + width, bottom: top + it.size }
    }
    :shape(it) => {
      points = points_of(it.outline)
      (xs, ys) =
        (points.map(at => it.at.x + at.x).sorted(), points.map(at => it.at.y + at.y).sorted())
      Extent { left: xs[0], top: ys[0], right: xs[xs.size - 1], bottom: ys[ys.size - 1] }
    }
  }
}

// The ends and control points of a path, and the furthest up or down that each arc could go.
fn points_of(outline: Str) -> List<Point> {
  var spaced = "", points = List<Point>(), pen = Point {}, start = Point {}
  for letter in outline.chars {
    spaced.add(if letter is 'A'..='Z' | 'a'..='z' { "|{letter} " } else { "{letter}" })
  }

  for command in spaced.split('|') {
    if command.is_empty() { continue }
    numbers = command[2..].split(' ').list().filter_map(word => word.to_float())
    from = if command[0] is 'a'..='z' { pen } else { Point {} }
    steps: List<Point> = match command[..1].upper_ascii() {
      "Z" => [start]
      "H" => [Point { ..pen, x: from.x + numbers[0] }]
      "V" => [Point { ..pen, y: from.y + numbers[0] }]
      "A" => [-numbers[1], numbers[1], 0.0].map(bulge => {
        Point { x: from.x + numbers[5], y: from.y + numbers[6] + bulge }
      })
      else => List.filled_by(numbers.size / 2, at => {
        Point { x: from.x + numbers[2 * at], y: from.y + numbers[2 * at + 1] }
      })
    }

    pen = steps[steps.size - 1]
    if command[0] is 'M' | 'm' { start = pen }
    points += steps
  }

  points
}

expect extent_of(shape("M5 20v-12l24 7l-24 7" + circle(40.0, 30.0, 3.0), :thin))
  == Extent { left: 5.0, top: 8.0, right: 43.0, bottom: 33.0 }
