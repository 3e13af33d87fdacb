// A sheet's layout as a player draws it. Unlike a plan it may be unfinished, and its ships, basins
// and harbor may overlap. Two layouts that are drawn alike are equal, in whatever order their rock
// was filled.
import json { Json }
import ./body { Body, ship_at }
import ./height { meter, sheet_columns, sheet_rows }
import ./names { body_name }
import ./plan { blocks_in }
import ./terrain { Harbor, Terrain }
import ./voyage { Voyage }

pub const max_ships = 4
pub const max_basins = 6

// On the grid, columns count from 1, and a height is that of a cell's foot in whole meters.
pub type GridColumn = Int where 1 <= it <= sheet_columns
pub type GridHeight = Int where 0 <= it < sheet_rows

pub data Cell is Json { column: GridColumn, height: GridHeight }

pub data Span is Json { first: GridColumn, last: GridColumn, height: GridHeight }
  where first <= last

// A line of rock, bridge and air for each meter from the foot up, in the marks of a plan.
pub type Ground = List<Text> where it.size == sheet_rows and it.all(line => is_ground(line))

fn is_ground(line: Str) -> Bool {
  line.size == sheet_columns and line.bytes.all(mark => mark is '#' | '=' | '.')
}

pub data Layout is Json { ground: Ground, ships: List<Cell>, basins: List<Span>, harbor: Span? }

pub const blank = Layout {
  ground: List.filled_by(sheet_rows, _ => ".".repeat(sheet_columns)),
  ships: [],
  basins: [],
  harbor: none,
}

// The first three rule out an edit, and any of them rules out playing.
pub type Fault =
  | too_many_ships
  | too_many_basins
  | no_room(name: Text)
  | no_ship
  | no_harbor
  | already_berthed

pub fn Fault.reason(self) -> Text {
  match self {
    :too_many_ships => "A sheet has {max_ships} ships at most."
    :too_many_basins => "A sheet has {max_basins} basins at most."
    :no_room(name) => "{name} would have no room."
    :no_ship => "There is no ship."
    :no_harbor => "There is no harbor."
    :already_berthed => "The convoy is already berthed."
  }
}

pub fn Layout.fill(edit self, span: Span, mark: Str) {
  line = @ground[span.height]
  @ground[span.height] =
    line[..span.first - 1] + mark.repeat(span.last + 1 - span.first) + line[span.last..]
}

// Until a harbor is drawn, the terrain has one that covers no columns.
pub fn Layout.terrain(self) -> Terrain {
  harbor = match @harbor {
    some(span) => Harbor { first: span.first - 1, last: span.last - 1, level: span.height * meter }
    none => Harbor { first: 1, last: 0, level: 0 }
  }

  Terrain { blocks: blocks_in(@ground.map(line => line[..])), harbor }
}

pub fn Layout.bodies(self) -> List<Body> {
  @ships.map(cell => ship_at(cell.column - 1, cell.height * meter)) + @basins.map(basin_at)
}

fn basin_at(span: Span) -> Body {
  Body { kind: :basin, first: span.first - 1, last: span.last - 1, height: span.height * meter }
}

// Why this couldn't be drawn, or none if it could.
pub fn Layout.fault(self) -> Fault? {
  claim (result is none)
    == (@ships.size <= 4
      and @basins.size <= 6
      and every body in @bodies() { body.fits(@terrain()) })

  if @ships.size > max_ships { return :too_many_ships }
  if @basins.size > max_basins { return :too_many_basins }
  terrain = @terrain()
  cramped = try @bodies().find_where(body => not body.fits(terrain))
  :no_room(body_name(cramped, @ships.size))
}

// The position that play begins from.
pub fn Layout.start(self) -> Voyage fails Fault {
  claim if succeeds {
    @fault() is none
      and @harbor is not none
      and not result.is_finished()
      and result.bodies == @bodies()
      and result.terrain == @terrain()
  }

  if @fault() is some(fault) { fail fault }
  if @ships.is_empty() { fail :no_ship }
  if @harbor is none { fail :no_harbor }
  start = Voyage.begin(@terrain(), @bodies()) else panic("a layout with no fault has no room")
  if start.is_finished() { fail :already_berthed }
  start
}

// Copies a starting position, in which every height is a whole number of meters.
pub fn layout_of(start: Voyage) -> Layout {
  var layout = blank
  for block in start.terrain.blocks {
    for row in block.bottom / meter..block.top / meter {
      mark = if block.material == :rock { "#" } else { "=" }
      layout.fill(span_of(block.column, block.column, row * meter), mark)
    }
  }

  for body in start.bodies {
    span = span_of(body.first, body.last, body.height)
    match body.kind {
      :ship => layout.ships.push(Cell { column: span.first, height: span.height })
      :basin => layout.basins.push(span)
    }
  }

  harbor = start.terrain.harbor
  layout.harbor = span_of(harbor.first, harbor.last, harbor.level)
  layout
}

fn span_of(first: Int, last: Int, height: Int) -> Span {
  Span { first: first + 1, last: last + 1, height: height / meter }
}
