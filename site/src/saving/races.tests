// Two tabs that change the list of your sheets at the same moment.
import test_tabs { BrowserTab }
import ../helpers/keyboard { play }
import ../helpers/listing { address_of, open_with_two_sheets, remove_sheet, summary }
import ../rules/issued { short_design }

with test_tabs

type Change = add(title: Text) | finish(number: Int) | remove(number: Int)

// Returns what the change wrote to the browser's storage.
fn writes_of(tab: BrowserTab, change: Change) -> List<(Text, Text?)> {
  before = Map.of(tab.stored_keys(:local), key => (key, tab.stored(:local, key) else ""))
  match change {
    :add(title) => tab.visit(address_of(short_design(title)))
    :finish(number) => {
      if number == 1 { tab.click("Previous sheet") }
      play(tab, "right")
    }
    :remove(number) => remove_sheet(tab, number)
  }

  keys = before.keys() + tab.stored_keys(:local)
  keys.map(key => (key, tab.stored(:local, key))).filter(((key, text)) => before.get(key) != text)
}

// Two tabs that act at the same moment both start from what was saved before, and for each key,
// either one's write may be the one that lasts. Here each is in a browser of its own, and then gets
// the other's writes on top of its own.
test "changes to the list at the same moment all take effect, alike in both tabs" {
  set_time_limit(120s)
  (first, second, expected) = each(
    (Change.add("B"), Change.add("A"), "Old, New, A, B"),
    (Change.add("A"), Change.add("A"), "Old, New, A"),
    (Change.add("A"), Change.finish(1), "Old ✓, New, A"),
    (Change.add("A"), Change.finish(2), "Old, New ✓, A"),
    (Change.add("A"), Change.remove(1), "New, A"),
    (Change.add("A"), Change.remove(2), "Old, A"),
    (Change.finish(1), Change.remove(1), "New"),
    (Change.finish(2), Change.remove(2), "Old"),
  )
  (one, other) = (open_with_two_sheets("one"), open_with_two_sheets("other"))
  (first_writes, second_writes) = (writes_of(one, first), writes_of(other, second))
  for (key, text) in second_writes { one.store(:local, key, text) }
  for (key, text) in first_writes { other.store(:local, key, text) }
  for tab in [one, other] { expect summary(tab) == expected }
}
