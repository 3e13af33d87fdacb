import random

// A pillar 4 m high stands in column 2, with a beam over it from 7 m to 8 m.
const gateway = Terrain {
  blocks: [
    Block { column: 2, bottom: 0, top: 4 * meter },
    Block { column: 2, bottom: 7 * meter, top: 8 * meter },
  ],
  harbor: Harbor { first: 9, last: 9, level: 0 },
}

fn at(column: Column, meters: Int) -> Spot { Spot { column, height: meters * meter } }

test "a space may touch a block, but not overlap it" {
  expect gateway.is_clear(1, 3, 4 * meter, 7 * meter)
  expect not gateway.is_clear(1, 2, 4 * meter - 1, 7 * meter)
  expect not gateway.is_clear(2, 3, 4 * meter, 7 * meter + 1)
  expect gateway.is_clear(3, 5, 0, 9 * meter)
}

test "the ground is the nearest surface that isn't overhead" {
  expect gateway.ground_below(at(2, 12)) == 8 * meter
  expect gateway.ground_below(at(2, 5)) == 4 * meter
  expect gateway.ground_below(at(2, 4)) == 4 * meter
  expect gateway.ground_below(at(3, 12)) == 0
}

test "a sight line passes through a gap, but not through a block or its corner" {
  expect gateway.is_in_view(at(0, 5), at(4, 5))
  expect gateway.is_in_view(at(1, 0), at(1, 12))
  expect not gateway.is_in_view(at(0, 0), at(4, 0))
  expect not gateway.is_in_view(at(2, 4), at(2, 12))
  expect not gateway.is_in_view(at(1, 3), at(3, 5))
}

type Row = Int where 0 <= it <= 10
type NearColumn = Int where 0 <= it <= 5

test "a sight line agrees with walking along it" (a: NearColumn, b: Row, c: NearColumn, d: Row) {
  // With this many steps, the walk lands on every edge of a column that it crosses.
  steps = 1200
  var is_hidden = false
  for step in 0..=steps {
    x = a * steps + steps / 2 + (c - a) * step
    y = b * steps + steps / 2 + (d - b) * step
    if 2 * steps <= x <= 3 * steps and (y <= 4 * steps or 7 * steps <= y <= 8 * steps) {
      is_hidden = true
    }
  }

  expect gateway.is_in_view(at(a, b), at(c, d)) == not is_hidden
}

test "a single unit of height decides whether a line clears a corner" {
  // This line comes to the pillar's top left corner exactly.
  (from, to) =
    (Spot { column: 0, height: 19 * meter / 8 }, Spot { column: 4, height: 43 * meter / 8 })
  expect not gateway.is_in_view(from, to) and not gateway.is_in_view(to, from)

  raised = Spot { ..from, height: from.height + 1 }
  expect gateway.is_in_view(raised, to) and gateway.is_in_view(to, raised)
}

// Follows a line half a column at a time, and asks which heights it covers in each.
fn is_hidden_by(block: Block, from: Spot, to: Spot) -> Bool {
  steps = max(2 * (to.column - from.column).abs(), 1)
  for step in 0..steps {
    column = from.column + (step + 1) / 2 * (to.column - from.column).clamp(-1, 1)
    near = (from.height + meter / 2) * steps + (to.height - from.height) * step
    far = near + to.height - from.height
    if column != block.column { continue }
    if block.bottom * steps <= max(near, far) and min(near, far) <= block.top * steps {
      return true
    }
  }

  false
}

// Quarter meters often graze a corner, and a unit either way just misses or just hits.
fn drawn_spot(edit rng: random.Rng) -> Spot {
  near_quarter = (1 + rng.below(68)) * meter / 4 + rng.below(3) - 1
  height = if rng.below(4) == 0 { rng.below(17 * meter) } else { near_quarter }
  Spot { column: rng.below(16), height }
}

test "clear view agrees with a model, on any terrain and between whole meters" (seed: u32) {
  var rng = random.new(seed), blocks = List<Block>()
  for _ in 0..rng.below(8) {
    bottom = rng.below(15) * meter
    material: Material = if rng.below(2) == 0 { :rock } else { :bridge }
    blocks.push(Block {
      column: rng.below(16),
      bottom,
      top: bottom + (1 + rng.below(4)) * meter,
      material,
    })
  }

  terrain = Terrain { ..gateway, blocks }
  for _ in 0..300 {
    (from, to) = (drawn_spot(edit rng), drawn_spot(edit rng))
    expect terrain.is_in_view(from, to) == not blocks.any(block => is_hidden_by(block, from, to))
  }
}
