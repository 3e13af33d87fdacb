import ./layout { cell, layout_of, span }
import ./plan { read_plan }
import ./twelve { the_twelve }
import ./stroke { drawn, first_layout, stroke }

pub fn first_design() -> Design {
  Design { title: "General Arrangement", notes: [], layout: first_layout(), method: "@A>>>>>>>>>" }
}

// One sail to the right finishes this.
pub fn short_design(title: Str) -> Design {
  layout = drawn([stroke(:ship, (2, 0), (2, 0)), stroke(:harbor, (3, 0), (3, 0))])
  Design { title, notes: [], layout, method: ">" }
}

// This is at every limit, and most of its cells are blocks of their own.
pub fn largest_design() -> Design {
  ground = List.filled_by(18, row => "..." + (if row % 2 == 0 { "#" } else { "=" }).repeat(13))
  ships = [cell(1, 0)] + List.filled(3, cell(3, 0))
  layout = Layout { ground, ships, basins: List.filled(6, span(1, 3, 17)), harbor: span(3, 3, 0) }
  notes = List.filled(3, "🚢".repeat(120))
  Design { title: "🚢".repeat(30), notes, layout, method: "><".repeat(499) + ">>" }
}

pub fn issue(design: Design) -> Issued { Issued.from(design) else panic("it failed its check") }

fn passes(design: Design) -> Bool { Issued.from(design) is not none }

test "a copy of any of the twelve passes with its method" {
  sheet = the_twelve[each(0..the_twelve.size)]
  (layout, method) = (layout_of(read_plan(sheet.plan)), sheet.method.replace(" ", ""))
  expect passes(Design { title: sheet.title, notes: sheet.notes, layout, method })
}

test "a method fails if it's short, long, miswritten or has a refused move" {
  method = each(
    "",
    "@A>>>>>>>>",
    "@A>>>>>>>>>>",
    "@A>>>>>>>>><>",
    "@A@A>>>>>>>>>",
    "v@A>>>>>>>>>",
    "1@A>>>>>>>>>",
    "@F@A>>>>>>>>>",
    "4@A>>>>>>>>>",
    "@2>>>>>>>>>",
    "A>>>>>>>>>",
    "@@A>>>>>>>>>",
    "@A >>>>>>>>>",
  )
  expect passes(first_design()) and not passes(Design { ..first_design(), method })
}

test "a method may have 1,000 moves, and no more" {
  design = Design { ..first_design(), method: "<>".repeat(495) + "@A>>>>>>>>>" }
  expect issue(design).moves.size == 1000

  layout = Layout { ..design.layout, harbor: span(14, 15, 4) }
  expect passes(Design { ..design, layout, method: design.method[2..] + ">" })
  expect not passes(Design { ..design, layout, method: design.method + ">" })
}

test "the limits on words count characters, and not bytes" {
  (title, note) = ("⛴".repeat(30), "🚢".repeat(120))
  design = Design { ..first_design(), title, notes: [note, note, note] }
  expect passes(design)
  expect not passes(Design { ..design, title: title + "x" })
  expect not passes(Design { ..design, notes: [note + "x"] })
  expect not passes(Design { ..design, notes: ["a", "b", "c", "d"] })
}

test "a layout that couldn't be drawn fails, even if its method would finish" {
  var design = first_design()
  design.layout.ships += List.filled(3, cell(13, 4))
  design.layout.basins += List.filled(5, span(1, 1, 17))
  expect passes(design)
  match each(0..3) {
    0 => design.layout.ships.push(cell(13, 4))
    1 => design.layout.basins.push(span(1, 1, 17))
    else => design.layout.basins[5] = span(9, 9, 0)
  }

  expect not passes(design)
}

test "blank words are tidied away, and the others stay as they were typed" {
  design = Design { ..first_design(), title: " \u{a0}", notes: ["", " a ", "  "] }
  expect (design.tidied().title, design.tidied().notes) == ("Untitled", [" a "])
  expect passes(design.tidied()) and not passes(design)
}
