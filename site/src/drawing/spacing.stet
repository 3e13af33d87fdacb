// Finds room for a label that would be hidden where it belongs.
import ../rules/layout { max_basins }
import ./lettering { width_of }
import ./marks { Point, paper_height, paper_width }

// A rectangle of the paper, by its middle.
pub data Patch { at: Point, width: F64, height: F64 }

// The room that a label needs, so that its backing wipes out none of its neighbors' letters.
pub fn patch_for(text: Str, at: Point, size: F64) -> Patch {
  width = width_of(text, size) + 8.0
  x = at.x.clamp(width / 2.0, paper_width - width / 2.0)
  Patch { at: Point { ..at, x }, width, height: size + 6.0 }
}

pub fn Patch.overlaps_any(self, others: [Patch]) -> Bool {
  others.any(other => {
    2.0 * (@at.x - other.at.x).abs() < @width + other.width
      and 2.0 * (@at.y - other.at.y).abs() < @height + other.height
  })
}

// With a line for each basin, the names of all that share a place can go one under another.
const lines_to_try = max_basins

// A basin's name is at least 100 wide, so this many steps reach right across the paper.
const steps_to_each_side = 11

// Tries this spot and the lines below it, and then the same further and further to the right and
// the left by turns. So the patch that it finds may not be the nearest.
pub fn Patch.first_free(self, is_free: fn(Patch) -> Bool) -> Patch? {
  reach = @width / 2.0
  for turn in 0..=2 * steps_to_each_side {
    side = if turn % 2 == 1 { (turn + 1) / 2 } else { -(turn / 2) }
    for line in 0..lines_to_try {
      at = Point { x: @at.x + F64(side) * (@width + 4.0), y: @at.y + F64(line) * (@height + 1.0) }
      is_on_paper = reach <= at.x <= paper_width - reach and at.y + @height / 2.0 <= paper_height
      if is_on_paper and is_free(Patch { ..self, at }) { return Patch { ..self, at } }
    }
  }

  none
}
