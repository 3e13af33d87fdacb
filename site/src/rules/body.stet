// Ships and basins, which are the things that have a height to trade. Only terrain is solid, so
// bodies pass in front of one another.
import ./height { Column, Height, meter }
import ./terrain { Block, Spot, Terrain }

must not panic

pub type Kind = ship | basin

// A body covers the columns from `first` to `last`, and a ship covers just one. A ship's height is
// its keel's, and a basin's is its floor's.
pub data Body { kind: Kind, first: Column, last: Column, height: Height }
  where first <= last and (kind == :basin or first == last)

pub fn ship_at(column: Column, height: Height) -> Body {
  Body { kind: :ship, first: column, last: column, height }
}

pub fn Body.spot(self) -> Spot { Spot { column: @first, height: @height } }

// A ship is too tall for a gap of one meter.
fn Body.headroom(self) -> Int {
  if @kind == :ship { 5 * meter / 4 } else { meter / 2 }
}

// The sizes are given again, so that a slip in `headroom` can't change the claims with the code.
spec fn Body.top_at(self, height: Int) -> Int {
  height + if @kind == :ship { meter + meter / 4 } else { meter / 2 }
}

// Whether no part of this would be in rock or a bridge, if it were at a height.
pub spec fn Body.has_room_at(self, terrain: Terrain, height: Int) -> Bool {
  every column in @first..=@last {
    every level in height..@top_at(height) { not terrain.is_solid(column, level) }
  }
}

pub fn Body.fits(self, terrain: Terrain) -> Bool {
  claim result == @has_room_at(terrain, @height)

  proof room_means_no_block_overlaps(self, terrain, @height)
  terrain.is_clear(@first, @last, @height, @height + @headroom())
}

// Whether the whole way from here to a new height is clear.
pub fn Body.can_glide(self, terrain: Terrain, to: Height) -> Bool {
  claim result
    == every height in min(@height, to)..=max(@height, to) { @has_room_at(terrain, height) }

  // A block that's in the way is met at its foot, or else at one end of the glide.
  prove every block in terrain.blocks {
    met_at = block.bottom.clamp(min(@height, to), max(@height, to))
    if @overlaps(block, met_at) { not @has_room_at(terrain, met_at) }
  } by {
    room_means_no_block_overlaps(
      self,
      terrain,
      block.bottom.clamp(min(@height, to), max(@height, to)),
    )
  }

  terrain.is_clear(@first, @last, min(@height, to), max(@height, to) + @headroom())
}

// Whether this would catch a ship that fell from a spot.
pub fn Body.is_basin_under(self, spot: Spot) -> Bool {
  @kind == :basin and @first <= spot.column <= @last and @height <= spot.height
}

spec fn Body.overlaps(self, block: Block, height: Int) -> Bool {
  @first <= block.column <= @last and height < block.top and block.bottom < @top_at(height)
}

proof fn room_means_no_block_overlaps(body: Body, terrain: Terrain, height: Int) {
  claim body.has_room_at(terrain, height)
    == every block in terrain.blocks { not body.overlaps(block, height) }

  prove every block in terrain.blocks {
    if body.overlaps(block, height) { terrain.is_solid(block.column, max(height, block.bottom)) }
  }
}
