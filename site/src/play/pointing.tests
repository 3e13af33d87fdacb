import random
import ../rules/method { moves_of }
import ../rules/plan { read_plan }
import ../rules/twelve { the_twelve }
import ./demonstration { Demonstration }
import ./driving { run, tap }
import ./scene { scene }

// On the paper, the middle of column 2 is at 264, and the ground is at 662.
test "either of two ships that share a place can be clicked" {
  var session = Session(read_plan("3.21._"))
  tap(edit session, :left)
  run(edit session, 1.0)
  session.take_helm(2)
  expect handle_at(session, Point { x: 264.0 + 17.0, y: 652.0 }) == :hull(0)
  expect handle_at(session, Point { x: 264.0 - 17.0, y: 652.0 }) == :hull(1)
}

test "a ship that's beside a basin's valve wheel can be clicked" {
  var session = Session(read_plan(".1A.\n....\n....\n2.._"))
  tap(edit session, :right)
  run(edit session, 1.0)
  session.take_helm(1)
  expect handle_at(session, Point { x: 264.0, y: 554.0 - 22.0 }) == :sluice(2)
  expect handle_at(session, Point { x: 264.0, y: 554.0 - 8.0 }) == :hull(0)
}

test "a ship in the top row has its valve wheel on the paper" {
  session = Session(read_plan("..2.\n" + "....\n".repeat(16) + "1.._"))
  expect handle_at(session, Point { x: 264.0, y: 12.0 }) == :sluice(1)
  expect handle_at(session, Point { x: 264.0, y: 40.0 }) == :hull(1)
}

// The last wheel or hull to be painted at a point. A hull is found by its number.
fn painted_at(session: Session, marks: [Mark], point: Point) -> Handle? {
  var found: Handle? = none, wheels = 0
  for mark in marks {
    if mark is :label(number) and number.text.to_int() is some(ship) {
      if (point.x - number.at.x).abs() < 25.0 and (point.y - number.at.y).abs() < 10.0 {
        found = :hull(ship - 1)
      }
    }

    if mark is :shape(wheel) and wheel.outline.starts_with("M-11 0A") {
      if (point.x - wheel.at.x).hypot(point.y - wheel.at.y) < 11.0 {
        found = :sluice(willing_partners(session.voyage())[wheels])
      }

      wheels += 1
    }
  }

  found
}

test "a click goes to the wheel or the hull that's painted on top" {
  set_time_limit(120s)
  sheet = the_twelve[each(0..the_twelve.size)]
  var rng = random.new(1), session = Session(read_plan(sheet.plan))
  var demonstration = Demonstration.begin(edit session, moves_of(sheet))
  while not demonstration.is_over() {
    session.advance(0.3)
    demonstration.advance(edit session, 0.3)
    marks = scene(session)
    for place in session.places() {
      for _ in 0..30 {
        point = Point { x: place.x + 80.0 * rng.float() - 40.0, y: place.y - 75.0 * rng.float() }
        painted = painted_at(session, marks, point) else continue

        // The ship that has the helm can't take it again, but it still hides what's behind it.
        expected = if painted == :hull(session.voyage().helm) { none } else { some(painted) }
        expect handle_at(session, point) == expected
      }
    }
  }
}
