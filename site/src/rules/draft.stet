// The sheet that's being drawn, and the desk on which its layout is changed.
import json { Json }
import extra/undo
import ./issued { Design, Issued, max_moves, max_note, max_notes, max_title }
import ./layout { Fault, Layout, blank }
import ./logbook { unlimited_steps }
import ./method { write_method }
import ./voyage { Move }

pub type Title = Text where it.char_count() <= max_title
pub type Note = Text where it.char_count() <= max_note

// The layout that a trial last finished, and how.
pub data Check is Json { layout: Layout, method: Text }

pub data Draft is Json {
  title: Title = "",
  notes: List<Note> = ["", "", ""],
  layout: Layout = blank,
  check: Check? = none,
} where notes.size == max_notes and layout.fault() is none

pub fn Draft.design(self, method: Str = "") -> Design {
  Design { title: @title, notes: @notes, layout: @layout, method }.tidied()
}

// The sheet that Issue would add, or none if Issue isn't offered.
pub fn Draft.issued(self) -> Issued? {
  claim if result is some(sheet) {
    sheet.design.layout == @layout
      and @check == Check { layout: @layout, method: sheet.design.method }
  }

  check = try @check
  if check.layout != @layout { return none }
  Issued.from(@design(method: check.method))
}

pub type Desk {
  pub readonly draft: Draft,
  history: undo.History<Layout> = undo.History<Layout>.new(max_steps: unlimited_steps),
}
  claim @history.max_steps == unlimited_steps

pub fn Desk.new(take draft: Draft) -> Desk { Desk { draft } }

// Replaces the draft. If its layout is different, that's one change to undo.
pub fn Desk.take_up(edit self, take draft: Draft) {
  if draft.layout != @draft.layout { @history.record(@draft.layout) }
  @draft = draft
}

// Returns the reason if the layout is refused.
pub fn Desk.lay_out(edit self, layout: Layout) -> Fault? {
  claim result == layout.fault()
  claim if result is none { @draft.layout == layout } else { identical(self, old self) }

  if layout.fault() is some(fault) { return fault }
  @take_up(Draft { ..@draft, layout })
  none
}

// Notes that a trial of a layout was finished by these moves.
pub fn Desk.note_finish(edit self, layout: Layout, moves: [Move]) {
  claim if moves.size > 1000 { identical(self, old self) } else { @draft.check?.layout == layout }

  if moves.size > max_moves { return }
  @draft.check = Check { layout, method: write_method(moves, layout.ships.size) }
}

pub fn Desk.can_undo(self) -> Bool { @history.can_undo() }

pub fn Desk.undo(edit self) {
  var layout = @draft.layout
  @history.undo(edit layout)
  @draft = Draft { ..@draft, layout }
}
