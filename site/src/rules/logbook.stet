// One attempt at a sheet: where things stand, how they got there, and the wrecks along the way.
import extra/undo
import ./height { Height }
import ./terrain { Spot }
import ./voyage { Move, Voyage }

// A wreck, as the drawing office prefers to think of it.
pub data Revision { ship: Size, from: Height, site: Spot }

pub fn Revision.drop(self) -> Height {
  claim @site.height + result == @from

  @from - @site.height
}

// No list can be this long, so no move is ever forgotten.
pub const unlimited_steps = 1 << 56

// A position, and the stretch of the log that led to it from the start.
data Entry { voyage: Voyage, stretch: Stretch }
data Stretch { from: Size = 0, to: Size = 0 }

pub type Logbook {
  pub readonly voyage: Voyage,

  // Undoing a wreck brings the ship back, but the revision stays on the drawing.
  pub readonly revisions: List<Revision> = [],
  pub readonly start: Voyage,

  // All of the entries share one log of moves, so that a move costs no more in a long game.
  log: List<Move> = [],
  stretch: Stretch = Stretch {},
  history: undo.History<Entry> = undo.History<Entry>.new(max_steps: unlimited_steps),
}
  claim @history.max_steps == unlimited_steps

pub fn Logbook.new(start: Voyage) -> Logbook { Logbook { voyage: start, start } }

// The moves that led here, without any that stand undone or restarted away.
pub fn Logbook.moves(self) -> [Move] { @log[@stretch.from..@stretch.to] }

fn Logbook.entry(self) -> Entry { Entry { voyage: @voyage, stretch: @stretch } }

// Returns false if the move can't be made.
pub fn Logbook.make(edit self, move: Move) -> Bool {
  claim result == (not (old @voyage).is_finished() and (old @voyage).after(move) is not none)
  claim if result { (old @voyage).after(move) == @voyage } else { identical(self, old self) }
  claim @start == old @start

  // Each wreck gets one revision, which says which ship fell, from where and to where. Nothing
  // else gets any, and the earlier ones stay as they were.
  claim if result and @voyage.footing is :wrecked(from) {
    site = Spot { column: @voyage.ship().first, height: @voyage.ship().height }
    @revisions == old @revisions + [Revision { ship: old @voyage.helm, from, site }]
  } else {
    @revisions == old @revisions
  }

  if @voyage.is_finished() { return false }
  next = @voyage.after(move) else return false

  // A fall is part of the move that began it, and they're undone together.
  if move != :sink { @history.record(@entry()) }
  if next.footing is :wrecked(from) {
    @revisions.push(Revision { ship: next.helm, from, site: next.ship().spot() })
  }

  @log.truncate(@stretch.to)
  @log.push(move)
  @stretch.to = @log.size
  @voyage = next
  true
}

// Gives the engineer the credit for the latest move, which opened this many sluices. That's part of
// the position, so it comes and goes with undos and restarts.
pub fn Logbook.credit_engineer(edit self, sluices: Int) {
  @voyage.engineer_sluices += sluices
  @voyage.was_demonstrated = @voyage.is_finished()
}

pub fn Logbook.can_undo(self) -> Bool { @history.can_undo() }
pub fn Logbook.can_restart(self) -> Bool { @voyage != @start }

pub fn Logbook.undo(edit self) {
  claim @revisions == old @revisions and @start == old @start
  claim if not (old self).can_undo() { identical(self, old self) }

  var entry = @entry()
  @history.undo(edit entry)
  @stretch = entry.stretch
  @voyage = entry.voyage
}

// Starting over can be undone too. After a wreck, that leads back to before the fatal move, so the
// only wreck that's ever in play is the latest revision.
pub fn Logbook.restart(edit self) {
  claim @voyage == old @start and @start == old @start and @revisions == old @revisions

  if @can_restart() and @voyage.footing is not :wrecked(_) { @history.record(@entry()) }
  @stretch.from = @stretch.to
  @voyage = @start
}

// The position, and every earlier one that undoing would lead back through, as a single value.
fn Logbook.trail(self) -> undo.History<Entry> {
  var steps = @history
  steps.record(@entry())
  steps
}

// So once a trail is restored, any number of further undos go where they would have gone before.
pub proof fn equal_trails_unwind_alike(one: Logbook, other: Logbook) {
  require identical(one.trail(), other.trail())

  claim one.voyage == other.voyage and one.can_undo() == other.can_undo()
  claim identical(undone(one).trail(), undone(other).trail())
}

// Any move can be undone, even one that finishes the sheet.
pub proof fn undo_takes_back_a_move(before: Logbook, move: Move) {
  require move != :sink

  claim if made(before, move) is some(after) { undo_leads_to(after, before) }
}

// However far a fall has got, and even if it has ended in a wreck, an undo leads to the same place.
pub proof fn undo_takes_back_a_whole_fall(before: Logbook) {
  require before.can_undo()

  claim if made(before, :sink) is some(after) { undo_leads_to(after, undone(before)) }
}

pub proof fn undo_takes_back_a_restart(before: Logbook) {
  require before.can_restart()

  claim if before.voyage.footing is not :wrecked(_) {
    undo_leads_to(restarted(before), before)
  } else if before.can_undo() {
    undo_leads_to(restarted(before), undone(before))
  }
}

spec fn undo_leads_to(from: Logbook, to: Logbook) -> Bool {
  from.can_undo()
    and undone(from).voyage == to.voyage
    and identical(undone(from).trail(), to.trail())
}

fn made(take logbook: Logbook, move: Move) -> Logbook? {
  if logbook.make(move) { logbook } else { none }
}

fn undone(take logbook: Logbook) -> Logbook {
  logbook.undo()
  logbook
}

fn restarted(take logbook: Logbook) -> Logbook {
  logbook.restart()
  logbook
}

// Revisions are lettered A to Z, and then AA, AB and so on.
pub fn revision_letter(index: Size) -> Text {
  last = "ABCDEFGHIJKLMNOPQRSTUVWXYZ"[index % 26..index % 26 + 1]
  if index < 26 { last } else { revision_letter(index / 26 - 1) + last }
}
