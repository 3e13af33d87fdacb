import ../rules/issued { first_design }
import ../rules/shelf { near_twins }

test "the list reads back as it's written, with just the bests that it had" {
  var list = OldList { entries: near_twins().map(sheet => OldEntry { design: sheet.design }) }
  for (index, best) in [(0, 1), (2, 3), (4, 0)] { list.entries[index].best = best }
  expect read_list(json.encode(list)) == list
}

test "an entry that can't be read is left out, and the others stay" {
  entry = OldEntry { design: first_design(), best: 2 }
  damaged =
    each("7", "null", `{"design": []}`, json.encode(entry).replace(`"column":4`, `"column":0`))
  expect read_list("\{\"entries\": [{damaged}, {json.encode(entry)}]}")?.entries == [entry]
}
