import ../rules/layout { blank, cell, layout_of, span }
import ../rules/plan { read_plan }
import ../rules/twelve { the_twelve }
import ../rules/stroke { stroke }
import ./fixtures { fixtures }
import ./reading { outlines, words }

test "a copy of any sheet is drawn just as that sheet is" {
  start = read_plan(the_twelve[each(0..the_twelve.size)].plan)
  expect sketch(layout_of(start))
    == scenery(start.terrain) + fixtures(start) + fleet(start, start.bodies.map(place_of), Set())
}

test "basins are drawn before there's a ship or a harbor" {
  lettering = words(sketch(Layout { ..blank, basins: [span(4, 8, 8), span(1, 1, 0)] }))
  expect lettering.filter(it => it.contains("BASIN") or it.contains("HARBOR"))
    == ["BASIN A  8 m", "BASIN B  0 m"]
}

expect outlines(preview(stroke(:rock, (2, 1), (1, 0))), :dashed) == ["M84 590H228V662H84Z"]
expect outlines(preview(stroke(:basin, (2, 1), (1, 0))), :dashed) == ["M84 590H228V626H84Z"]

expect cell_near(Point { x: 155.0, y: 627.0 }) == cell(1, 0)
expect cell_near(Point { x: 157.0, y: 625.0 }) == cell(2, 1)
expect cell_near(Point { x: 2000.0, y: -50.0 }) == cell(16, 17)
