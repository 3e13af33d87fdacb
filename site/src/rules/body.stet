// Ships and basins, which are the things that have a height to trade. Only terrain is solid, so
// bodies pass in front of one another.
import ./height { Column, Height, meter }
import ./terrain { Spot, Terrain }

must not panic

pub type Kind = ship | basin

// A body covers the columns from `first` to `last`. A ship's height is its keel's, and a basin's is
// its floor's.
pub data Body { kind: Kind, first: Column, last: Column, height: Height } where first <= last

pub fn ship_at(column: Column, height: Height) -> Body {
  Body { kind: :ship, first: column, last: column, height }
}

pub fn Body.spot(self) -> Spot { Spot { column: @first, height: @height } }

// A ship is too tall for a gap of one meter.
fn Body.headroom(self) -> Int {
  if @kind == :ship { 5 * meter / 4 } else { meter / 2 }
}

pub fn Body.fits(self, terrain: Terrain) -> Bool {
  terrain.is_clear(@first, @last, @height, @height + @headroom())
}

// Whether the whole way from here to a new height is clear.
pub fn Body.can_glide(self, terrain: Terrain, to: Height) -> Bool {
  terrain.is_clear(@first, @last, min(@height, to), max(@height, to) + @headroom())
}

// Whether this would catch a ship that fell from a spot.
pub fn Body.is_basin_under(self, spot: Spot) -> Bool {
  @kind == :basin and @first <= spot.column <= @last and @height <= spot.height
}
