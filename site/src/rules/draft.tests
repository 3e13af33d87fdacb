import ./layout { layout_of }
import ./method { read_method }
import ./plan { read_plan }
import ./twelve { the_twelve }
import ./stroke { Stroke, first_layout, stroke }

fn Desk.draw(edit self, next: Stroke) -> Fault? { @lay_out(next.drawn_on(@draft.layout)) }

test "an edit that leaves no room, or passes a limit, is refused whole" {
  var desk = Desk(Draft { layout: first_layout() })
  expect desk.draw(stroke(:rock, (3, 1), (5, 1))) == :no_room("Patience")
  expect desk.draw(stroke(:basin, (7, 3), (10, 3))) == :no_room("Basin B")
  expect desk.draft.layout == first_layout() and not desk.can_undo()

  (ship, basin) = (stroke(:ship, (1, 9), (1, 9)), stroke(:basin, (1, 9), (2, 9)))
  for _ in 0..3 { expect desk.draw(ship) is none }
  for _ in 0..5 { expect desk.draw(basin) is none }
  expect desk.draw(ship) == :too_many_ships
  expect desk.draw(basin) == :too_many_basins
}

type Change = draw(Stroke) | clear | copy_sheet(u8) | undo

test "any run of strokes, clearings, copies and undos unwinds to a blank" (changes: List<Change>) {
  var desk = Desk(Draft { title: "Kept" }), layouts: List<Layout> = [blank]
  for change in changes + List.filled(changes.size, Change.undo) {
    match change {
      :draw(next) => _ = desk.draw(next)
      :clear => _ = desk.lay_out(blank)
      :copy_sheet(index) => _ = desk.lay_out(layout_of(read_plan(the_twelve[index % 12].plan)))
      :undo => {
        desk.undo()
        layouts.truncate(max(layouts.size - 1, 1))
        expect layouts.last() == desk.draft.layout
      }
    }

    if layouts.last() != desk.draft.layout { layouts.push(desk.draft.layout) }
    expect desk.can_undo() == (layouts.size > 1)
  }

  expect desk.draft == Draft { title: "Kept" }
}

test "more than a thousand changes can all be undone" {
  var desk = Desk(Draft {})
  for turn in 0..1200 { _ = desk.draw(stroke(:harbor, (1, turn % 2), (1, 0))) }
  for _ in 0..1200 { desk.undo() }
  expect desk.draft.layout == blank
}

test "Issue is offered just while the layout is the last that was finished in 1,000 moves" {
  var desk = Desk(Draft { layout: first_layout() })
  (moves, detour) = (read_method("@A>>>>>>>>>", 1), read_method("<>".repeat(495), 1))
  expect desk.draft.issued() is none
  desk.note_finish(first_layout(), detour + moves)
  expect desk.draft.issued()?.moves == detour + moves

  _ = desk.draw(stroke(:harbor, (14, 4), (15, 4)))
  (moved, longer) = (copy desk.draft.layout, moves + [Move.sail(:right)])
  desk.note_finish(moved, detour + longer)
  expect desk.draft.issued() is none
  _ = desk.draw(stroke(:harbor, (15, 4), (13, 4)))
  expect desk.draft.issued()?.moves == detour + moves

  desk.undo()
  desk.note_finish(moved, longer)
  expect desk.draft.issued()?.moves == longer
  desk.undo()
  expect desk.draft.issued() is none
}

test "a draft that was saved by the first version to keep one still opens" {
  ground = [`"#==............."`] + List.filled(17, `"................"`)
  text = `{"title":"Old","notes":["","",""],"layout":{"ground":[`
    + ground.join(",")
    + `],"ships":[{"column":2,"height":1}],"basins":[{"first":4,"last":8,"height":8}]}}`
  draft = json.decode<Draft>(text)
  expect draft.layout.terrain().blocks.map(block => block.material) == [:rock, :bridge, :bridge]
  expect draft.layout.bodies().size == 2
}
