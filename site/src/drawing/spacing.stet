// Finds room for a label that would be hidden where it belongs.
import ./lettering { width_of }
import ./marks { Point, paper_height, paper_width }

// A rectangle of the paper, by its middle.
pub data Patch { at: Point, width: F64, height: F64 }

// The room that a label needs, so that its backing wipes out none of its neighbors' letters.
pub fn patch_for(text: Str, at: Point, size: F64) -> Patch {
  width = width_of(text, size) + 8.0
  x = at.x.clamp(width / 2.0, paper_width - width / 2.0)
  Patch { at: Point { ..at, x }, width, height: size + 6.0 }
}

pub fn Patch.overlaps_any(self, others: [Patch]) -> Bool {
  others.any(other => {
    2.0 * (@at.x - other.at.x).abs() < @width + other.width
      and 2.0 * (@at.y - other.at.y).abs() < @height + other.height
  })
}

// Tries the lines below, and then the same further and further to each side, right across the
// paper.
pub fn Patch.nearest_where(self, is_free: fn(Patch) -> Bool) -> Patch? {
  reach = @width / 2.0
  for turn in 1..24 {
    side = if turn % 2 == 0 { turn / 2 } else { -(turn / 2) }
    for line in 0..6 {
      at = Point { x: @at.x + F64(side) * (@width + 4.0), y: @at.y + F64(line) * (@height + 1.0) }
      is_on_paper = reach <= at.x <= paper_width - reach and at.y + @height / 2.0 <= paper_height
      if is_on_paper and is_free(Patch { ..self, at }) { return Patch { ..self, at } }
    }
  }

  none
}
