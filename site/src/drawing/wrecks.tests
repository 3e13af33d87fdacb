import ../rules/height { meter }
import ../rules/terrain { Spot }
import ./reading { outlines, words }

fn wreck(column: Int, from: Int) -> Revision {
  Revision { ship: 0, from: from * meter, site: Spot { column, height: 2 * meter } }
}

expect words(fresh_wreck(wreck(4, 9), 1, 1.0)) == ["DROP 7 m", "2 PCS.", "B", "REV. B"]

test "a revision stays on the drawing until another takes its place" {
  revisions = [wreck(4, 9), wreck(5, 6), wreck(4, 7)]
  expect words(past_wrecks(revisions, 3)) == ["REV. B", "4 m", "REV. C", "5 m"]
}

// On the paper, the middle of column 4 is at 408. A height of 9 m is at 338, and 2 m is at 590.
test "a wreck lies at its site, and is dimensioned from where its fall began" {
  (fresh, past) = (fresh_wreck(wreck(4, 9), 0, 1.0), past_wrecks([wreck(4, 9)], 1))
  expect outlines(fresh, :medium).any(outline => outline.starts_with("M408 338V590M"))
  expect outlines(past, :faint).any(outline => outline.starts_with("M408 590V338m"))
  for marks in [fresh, past] {
    pieces = marks.filter_map(mark => {
      :shape(it) = mark else return none
      if it.outline == stern_half or it.outline == bow_half {
        some((it.at.x, it.at.y))
      } else {
        none
      }
    })

    expect pieces == [(399.0, 590.0), (417.0, 590.0)]
  }
}
