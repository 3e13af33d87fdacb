// The parts of a sheet that never move, and what they stop, hold up and hide.
import json { Json }
import ./height { Column, Height, meter }

must not panic

part proofs/terrain

pub type Material = rock | bridge

// A solid stretch of one column.
pub data Block { column: Column, bottom: Height, top: Height, material: Material = :rock }
  where bottom < top

// The stretch of quay where the convoy has to end up.
pub data Harbor { first: Column, last: Column, level: Height }

pub data Terrain { blocks: List<Block>, harbor: Harbor }

// A place to look from or at.
pub data Spot is Json { column: Column, height: Height }

// Sight lines run this far above a keel, so that they clear the ground that a ship rests on.
pub const eye_level = meter / 2

// Whether rock or a bridge fills the unit of height just above this one.
pub spec fn Terrain.is_solid(self, column: Int, height: Int) -> Bool {
  any block in @blocks {
    block.column == column and block.bottom <= height < block.top
  }
}

// A ship that's over the harbor, or under it, hasn't arrived.
pub spec fn Terrain.is_on_quay(self, spot: Spot) -> Bool {
  @harbor.first <= spot.column <= @harbor.last and spot.height == @harbor.level
}

// Whether the columns from `first` to `last` are empty between two heights.
pub fn Terrain.is_clear(self, first: Column, last: Column, bottom: Int, top: Int) -> Bool {
  @blocks.all(
    block => not (first <= block.column <= last) or block.top <= bottom or top <= block.bottom
  )
}

// The highest solid surface at or below a spot. The foot of the sheet is solid too.
pub fn Terrain.ground_below(self, spot: Spot) -> Height {
  claim result <= spot.height
  claim result == 0 or any block in @blocks { block.column == spot.column and block.top == result }
  claim every block in @blocks {
    if block.column == spot.column and block.top <= spot.height { block.top <= result }
  }

  var ground: Height = 0
  for block in @blocks {
    if block.column == spot.column and ground < block.top <= spot.height { ground = block.top }
  }

  ground
}

// Whether a sight line is in this block, or on its edge, when it has gone part/whole of its way.
// It runs from the middle of one column to the middle of another, half a meter above each spot.
pub spec fn Block.touches_line(self, from: Spot, to: Spot, part: Int, whole: Int) -> Bool {
  // These are in half columns and units of height, times `whole`, so that nothing is rounded.
  x = (2 * from.column + 1) * whole + 2 * (to.column - from.column) * part
  y = (from.height + meter / 2) * whole + (to.height - from.height) * part
  whole > 0
    and 0 <= part <= whole
    and 2 * @column * whole <= x <= 2 * (@column + 1) * whole
    and @bottom * whole <= y <= @top * whole
}

pub spec fn Block.meets_line(self, from: Spot, to: Spot) -> Bool {
  any whole: Int {
    any part: Int { @touches_line(from, to, part, whole) }
  }
}

pub fn Terrain.is_in_view(self, from: Spot, to: Spot) -> Bool {
  claim result == every block in @blocks { not block.meets_line(from, to) }

  prove every block in @blocks { block.hides(from, to) == block.meets_line(from, to) } by {
    a_block_hides_what_it_meets(block, from, to)
  }

  not @blocks.any(block => block.hides(from, to))
}

// A line that only grazes a block counts as hidden, or it could slip between two that touch.
fn Block.hides(self, from: Spot, to: Spot) -> Bool {
  if not (min(from.column, to.column) <= @column <= max(from.column, to.column)) { return false }
  if @top < min(from.height, to.height) + eye_level { return false }
  if @bottom > max(from.height, to.height) + eye_level { return false }

  // Distances across are in half columns, since a line starts from the middle of one.
  (run, rise) = (2 * (to.column - from.column), to.height - from.height)
  (left, eye) = (2 * (@column - from.column) - 1, from.height + eye_level)
  (at_left, at_right) = (rise * left, rise * (left + 2))
  (at_bottom, at_top) = (run * (@bottom - eye), run * (@top - eye))

  // The line misses only if all four corners are on the same side of it.
  min(at_bottom, at_top) <= max(at_left, at_right)
    and min(at_left, at_right) <= max(at_bottom, at_top)
}
