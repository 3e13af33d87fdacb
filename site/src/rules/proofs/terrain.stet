// Why comparing a block's corners with a sight line tells whether any point of that line is in it.
part of terrain

// One direction of the picture, measured from the eye: how far the line goes, and where the block
// begins and ends. It's flipped if need be, so that the line never goes backward.
spec data Axis { reach: Int, near: Int, far: Int }

spec fn axis(reach: Int, low: Int, high: Int) -> Axis {
  if reach >= 0 {
    Axis { reach, near: low, far: high }
  } else {
    Axis { reach: -reach, near: -high, far: -low }
  }
}

spec fn across(block: Block, from: Spot, to: Spot) -> Axis {
  left = 2 * (block.column - from.column) - 1
  axis(2 * (to.column - from.column), left, left + 2)
}

spec fn upward(block: Block, from: Spot, to: Spot) -> Axis {
  eye = from.height + meter / 2
  axis(to.height - from.height, block.bottom - eye, block.top - eye)
}

spec fn Axis.is_inside_at(self, part: Int, whole: Int) -> Bool {
  whole > 0 and 0 <= part <= whole and @near * whole <= @reach * part <= @far * whole
}

// The line comes level with the block along this axis, and before it has passed it along the other.
spec fn Axis.enters_in_time(self, other: Axis) -> Bool {
  @near <= @reach and 0 <= @far and other.reach * @near <= @reach * other.far
}

// How far the line has gone, as a part and a whole, when it has come level along both axes.
spec fn entry(x: Axis, y: Axis) -> (Int, Int) {
  if x.near <= 0 and y.near <= 0 { return (0, 1) }
  if x.near > 0 and y.reach * x.near >= x.reach * y.near {
    (x.near, x.reach)
  } else {
    (y.near, y.reach)
  }
}

proof fn a_line_that_enters_in_time_is_inside(x: Axis, y: Axis) {
  require x.reach >= 0 and y.reach >= 0 and x.near <= x.far and y.near <= y.far
  require x.enters_in_time(y) and y.enters_in_time(x)

  spec (part, whole) = (entry(x, y).0, entry(x, y).1)

  claim x.is_inside_at(part, whole) and y.is_inside_at(part, whole)
}

proof fn touching_is_being_inside(block: Block, from: Spot, to: Spot, part: Int, whole: Int) {
  claim block.touches_line(from, to, part, whole)
    == (across(block, from, to).is_inside_at(part, whole)
      and upward(block, from, to).is_inside_at(part, whole))
}

proof fn hiding_is_entering_in_time(block: Block, from: Spot, to: Spot) {
  spec (x, y) = (across(block, from, to), upward(block, from, to))

  claim block.hides(from, to) == (x.enters_in_time(y) and y.enters_in_time(x))
}

proof fn a_block_hides_what_it_meets(block: Block, from: Spot, to: Spot) {
  claim block.hides(from, to) == block.meets_line(from, to)

  spec (x, y) = (across(block, from, to), upward(block, from, to))
  hiding_is_entering_in_time(block, from, to)

  // If the block hides anything, the place where the line enters it is a point that they share.
  if block.hides(from, to) {
    a_line_that_enters_in_time_is_inside(x, y)
    touching_is_being_inside(block, from, to, entry(x, y).0, entry(x, y).1)
  }
}
