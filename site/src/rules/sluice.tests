import ./height { meter }
import ./plan { read_plan }

fn offer_in(plan: Str) -> Offer { read_plan(plan).offer(1) }

expect offer_in("A..\n...\n...\n.1_") == :meeting(3 * meter / 2, 3 * meter / 2)
expect offer_in("1.2_") == :refused(:already_level)
expect offer_in("..A.\n.#..\n1#._") == :refused(:out_of_view)

test "neither side is driven into the ground or a bridge" {
  expect offer_in("1...\n#..2\n#_.#") == :refused(:ship_blocked)
  expect offer_in("2...\n#..1\n#_.#") == :refused(:partner_blocked)
  expect offer_in("=...A\n.....\n1..._") == :refused(:ship_blocked)
}

test "neither side passes through a bridge, though there's room beyond it" {
  shaft = ".....\n".repeat(8)
  expect offer_in("....A\n{shaft}=....\n.....\n.....\n1..._") == :refused(:ship_blocked)
  expect offer_in("AAAAA\n....=\n{shaft}1..._") == :refused(:partner_blocked)
}

test "a basin is in view if any part of it is" {
  voyage = read_plan("""
    AAAA
    ....
    ==..
    ....
    1.._
    """)

  expect column_in_view(voyage.terrain, voyage.ship(), voyage.bodies[1]) is none

  wider = Body { ..voyage.bodies[1], last: 7 }
  expect column_in_view(voyage.terrain, voyage.ship(), wider) == 5
}
