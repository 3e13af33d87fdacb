// Reads a sheet's layout from a picture of it, which has a character for each column and a line for
// each meter. The last line is at height zero.
//
//     #  rock       1 to 4  a ship       _  the harbor
//     =  a bridge   A to F  a basin      .  air
import ./body { Body, Kind }
import ./height { meter }
import ./terrain { Block, Harbor, Material, Terrain }
import ./voyage { Voyage }

// Plans are part of the source, so a faulty one is a bug, and panics.
pub fn read_plan(plan: Str) -> Voyage {
  rows = plan.lines().reversed()
  quay = find(rows, '_', :basin) else panic("the plan has no harbor")
  harbor = Harbor { first: quay.first, last: quay.last, level: quay.height }
  ships = "1234".bytes.filter_map(mark => find(rows, mark, :ship))
  basins = "ABCDEF".bytes.filter_map(mark => find(rows, mark, :basin))
  Voyage.begin(Terrain { blocks: blocks_in(rows), harbor }, ships + basins)
    else panic("the plan has no ship, or no room for something")
}

fn find(rows: [Str], mark: u8, kind: Kind) -> Body? {
  row = try rows.find_where(line => line.bytes.has(mark))
  cells = rows[row].bytes
  Body { kind, first: try cells.find(mark), last: try cells.find_last(mark), height: row * meter }
}

// Cells that are stacked on one another become one block.
pub fn blocks_in(rows: [Str]) -> List<Block> {
  var blocks = List<Block>()
  for row, line in rows {
    for column, cell in line.bytes {
      material = material_of(cell) else continue
      (bottom, top) = (row * meter, (row + 1) * meter)
      below =
        blocks.find_where(it => (it.column, it.top, it.material) == (column, bottom, material))
      if below is some(index) {
        blocks[index].top = top
      } else {
        blocks.push(Block { column, bottom, top, material })
      }
    }
  }

  blocks
}

table material_of(cell: u8) -> Material? {
  '#'  => :rock
  '='  => :bridge
  else => none
}
