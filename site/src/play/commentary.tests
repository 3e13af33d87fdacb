import ../rules/plan { read_plan }
import ./session { Order }

expect describe_offer(read_plan("1...\n#..2\n#_.#"), 1)
  == "Patience has no room to go down to meet Aggregate."

expect describe_offer(read_plan("2...\n#..1\n#_.#"), 1)
  == "Aggregate has no room to come down to meet Patience."

test "a ship that's alone on its sheet is still told that its fall is held" {
  var session = Session(read_plan("1.\n#.\n#_"))
  for order in [Order.sail(:right), :hold_fall] { session.give(order) }
  expect commentary(session, false)
    == "Fall held; sail to let go. There is nothing to open a sluice to."
}
