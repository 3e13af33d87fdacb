import ../rules/height { meter }
import ../rules/terrain { Spot }
import ./reading { words }

fn wreck(column: Int, from: Int) -> Revision {
  Revision { ship: 0, from: from * meter, site: Spot { column, height: 2 * meter } }
}

expect words(fresh_wreck(wreck(4, 9), 1, 1.0)) == ["DROP 7 m", "2 PCS.", "B", "REV. B"]

test "a revision stays on the drawing until another takes its place" {
  revisions = [wreck(4, 9), wreck(5, 6), wreck(4, 7)]
  expect words(past_wrecks(revisions, 3)) == ["REV. B", "4 m", "REV. C", "5 m"]
}
