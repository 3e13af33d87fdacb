import ./layout { layout_of }
import ./plan { read_plan }
import ./sheets { sheets }
import ./stroke { Stroke, first_layout, stroke }

fn Desk.draw(edit self, next: Stroke) -> Fault? { @lay_out(next.drawn_on(@draft.layout)) }

test "an edit that leaves no room, or passes a limit, is refused whole" {
  var desk = Desk(Draft { layout: first_layout() })
  expect desk.draw(stroke(:rock, (3, 1), (5, 1))) == :no_room("Patience")
  expect desk.draw(stroke(:basin, (7, 3), (10, 3))) == :no_room("Basin B")
  expect desk.draft.layout == first_layout() and not desk.can_undo()

  (ship, basin) = (stroke(:ship, (1, 9), (1, 9)), stroke(:basin, (1, 9), (2, 9)))
  for _ in 0..3 { expect desk.draw(ship) is none }
  for _ in 0..5 { expect desk.draw(basin) is none }
  expect desk.draw(ship) == :too_many_ships
  expect desk.draw(basin) == :too_many_basins
}

type Change = draw(Stroke) | clear | copy_sheet(u8) | undo

test "any run of strokes, clearings, copies and undos unwinds to a blank" (changes: List<Change>) {
  var desk = Desk(Draft { title: "Kept" }), layouts: List<Layout> = [blank]
  for change in changes + List.filled(changes.size, Change.undo) {
    match change {
      :draw(next) => _ = desk.draw(next)
      :clear => _ = desk.lay_out(blank)
      :copy_sheet(index) => _ = desk.lay_out(layout_of(read_plan(sheets[index % 12].plan)))
      :undo => {
        desk.undo()
        layouts.truncate(max(layouts.size - 1, 1))
        expect layouts.last() == desk.draft.layout
      }
    }

    if layouts.last() != desk.draft.layout { layouts.push(desk.draft.layout) }
    expect desk.can_undo() == (layouts.size > 1)
  }

  expect desk.draft == Draft { title: "Kept" }
}

test "more than a thousand changes can all be undone" {
  var desk = Desk(Draft {})
  for turn in 0..1200 { _ = desk.draw(stroke(:harbor, (1, turn % 2), (1, 0))) }
  for _ in 0..1200 { desk.undo() }
  expect desk.draft.layout == blank
}
