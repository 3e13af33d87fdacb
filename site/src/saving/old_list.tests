import test_tabs
import ../helpers/listing { address_of, open_with_two_sheets, remove_sheet, summary }
import ../rules/issued { first_design, short_design }
import ../rules/shelf { near_twins }

test "the list reads back as it's written, with just the bests that it had" {
  var list = OldList { entries: near_twins().map(sheet => OldEntry { design: sheet.design }) }
  for (index, best) in [(0, 1), (2, 3), (4, 0)] { list.entries[index].best = best }
  expect read_list(json.encode(list)) == list
}

test "an entry that can't be read is left out, and the others stay" {
  entry = OldEntry { design: first_design(), best: 2 }
  damaged =
    each("7", "null", `{"design": []}`, json.encode(entry).replace(`"column":4`, `"column":0`))
  expect read_list("\{\"entries\": [{damaged}, {json.encode(entry)}]}")?.entries == [entry]
}

test "a sheet that an earlier version saved stays removed, even while nothing can be saved"
    with test_tabs {
  tab = open_with_two_sheets("tab")
  tab.set_storage_full(true)
  remove_sheet(tab, 1)
  tab.visit(address_of(short_design("A")))
  expect summary(tab) == "New, A"
  tab.set_storage_full(false)
  tab.visit(address_of(short_design("B")))
  expect not tab.screen().contains("be saved")
  tab.reload()
  expect summary(tab) == "New, A, B"
}
