import ../rules/height { Height, meter }
import ../rules/terrain { Spot }
import ./lettering { width_of }
import ./reading { outlines, words }

fn wreck(column: Int, from: Int) -> Revision {
  Revision { ship: 0, from: from * meter, site: Spot { column, height: 2 * meter } }
}

expect words(fresh_wreck(wreck(4, 9), 1, 1.0)) == ["DROP 7 m", "2 PCS.", "B", "REV. B"]

test "a revision stays on the drawing until another takes its place" {
  revisions = [wreck(4, 9), wreck(5, 6), wreck(4, 7)]
  expect words(past_wrecks(revisions, 3)) == ["REV. B", "4 m", "REV. C", "5 m"]
}

// On the paper, the middle of column 4 is at 408. A height of 9 m is at 338, and 2 m is at 590.
test "a wreck lies at its site, and is dimensioned from where its fall began" {
  (fresh, past) = (fresh_wreck(wreck(4, 9), 0, 1.0), past_wrecks([wreck(4, 9)], 1))
  expect outlines(fresh, :medium).any(outline => outline.starts_with("M408 338V590M"))
  expect outlines(past, :faint).any(outline => outline.starts_with("M408 590V338m"))
  for marks in [fresh, past] {
    pieces = marks.filter_map(mark => {
      :shape(it) = mark else return none
      if it.outline == stern_half or it.outline == bow_half {
        some((it.at.x, it.at.y))
      } else {
        none
      }
    })

    expect pieces == [(399.0, 590.0), (417.0, 590.0)]
  }
}

// The labels that run over an edge of the paper.
fn cut_off(marks: [Mark]) -> List<Text> {
  words(marks.filter(mark => {
    :label(it) = mark else return false
    width = width_of(it.text, it.size)
    (left, top) = (it.at.x - width * it.align.share, it.at.y - it.size / 2.0)
    left < 0.0 or left + width > 1250.0 or top < 0.0 or top + it.size > 712.0
  }))
}

test "a wreck at the far end of The Summit's quay has its whole dimension" {
  site = Spot { column: 15, height: 9 * meter }
  expect cut_off(fresh_wreck(Revision { ship: 0, from: 911 * meter / 64, site }, 0, 1.0)) == []
}

test "a wreck's lettering is all on the paper, wherever it lies" (
  site: Spot,
  from: Height,
  index: u16,
) {
  (low, high) = (min(site.height, from), max(site.height, from))
  if high - low <= 3 * meter { return }
  revision = Revision { ship: 0, from: high, site: Spot { ..site, height: low } }
  expect cut_off(fresh_wreck(revision, index, 1.0) + past_wrecks([revision], 1)) == []
}
