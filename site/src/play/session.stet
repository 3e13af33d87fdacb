// A sheet being played in real time. This turns a player's orders and the passing seconds into
// moves, and knows nothing about the page.
import ../drawing/marks { Point }
import ../drawing/positions { moorings, place_of }
import ../rules/height { Height }
import ../rules/journal { Step, replay, replayed, step_for }
import ../rules/logbook { Logbook }
import ../rules/voyage { Heading, Move, Voyage }
import ./aim { Turn, likeliest_partner, next_partner }
import ./motion { Motion, Style, motion_for }

// A press that's shorter than this sails just one length.
const seconds_to_hold = 0.24

// What a player can ask for, by key, button or pointer.
pub type Order =
  | sail(Heading)
  | aim(Turn)
  | pick(partner: Size)
  | open_sluice
  | hold_fall
  | take_helm(Size)
  | next_ship
  | undo
  | restart

// Something that the page may want to record, or to sound.
pub type Event = traded(ship: Height, partner: Height, seconds: F64) | landed | struck | delivered

pub type Session {
  pub readonly logbook: Logbook,
  pub readonly journal: List<Step> = [],
  pub readonly motion: Motion? = none,
  pub readonly facing_left: Set<Size> = Set(),
  pub readonly is_fall_held: Bool = false,
  pub readonly has_bumped: Bool = false,

  // Whether a sluice has lapsed since the player's last order.
  pub readonly has_lapsed: Bool = false,
  chosen_partner: Size? = none,
  hovered_partner: Size? = none,

  // Moves that were ordered while another was playing out. A `sink` here is a press of F.
  waiting: Deque<Move> = Deque(),
  held: Heading? = none,
  seconds_held: F64 = 0.0,
  events: List<Event> = [],
}
  // The journal leaves nothing out.
  claim identical(replayed(@logbook.start, @journal), some(@logbook))

pub fn Session.new(start: Voyage) -> Session { Session { logbook: Logbook(start) } }

// Takes up an earlier session, paused. A finished sheet is restarted, ready to play again. Returns
// none if the journal can't be replayed from this start.
pub fn Session.resume(start: Voyage, take journal: List<Step>, facing_left: Set<Size>) -> Session? {
  logbook = try replay(start, journal)
  var session = Session { logbook, journal, facing_left }
  if session.voyage().is_finished() { session.restart() }
  session.drop_all_but_position()
  session
}

pub fn Session.voyage(self) -> read Voyage { @logbook.voyage }

// Every change to the logbook is made here. Returns false if there was none.
fn Session.take_step(edit self, step: Step) -> ignorable Bool {
  claim identical(self, Session { ..old self, logbook: @logbook, journal: @journal })

  if not step.apply(edit @logbook) { return false }
  @journal.push(step)
  true
}

// Whether the move that finished the sheet has played out.
pub fn Session.has_arrived(self) -> Bool {
  @voyage().is_finished() and (@motion is none or @motion?.style == :mooring)
}

pub fn Session.places(self) -> List<Point> {
  destinations = if @has_arrived() { moorings(@voyage()) } else { @voyage().bodies.map(place_of) }
  if @motion is some(motion) { motion.places(destinations) } else { destinations }
}

pub fn Session.take_events(edit self) -> List<Event> { replace(edit @events, []) }

pub fn Session.is_falling(self) -> Bool { @voyage().footing is :falling(_) }

pub fn Session.is_wrecked(self) -> Bool { @voyage().footing is :wrecked(_) }

// Whether the passing of time would change anything.
pub fn Session.is_busy(self) -> Bool { @motion is not none or @held is not none }

pub fn Session.is_gliding(self) -> Bool { @motion?.style is some(:gliding(_, _)) }

// What a sluice would be opened to. It's none whenever there's no offer on the drawing.
pub fn Session.partner(self) -> Size? {
  voyage = @voyage()
  if @is_gliding() or voyage.is_finished() or @is_wrecked() { return none }

  // A sluice that's waiting is the next to open, so the dashed line has to stay with it.
  if @waiting_partner() is some(partner) { return partner }
  if @hovered_partner is not none { return @hovered_partner }
  @chosen_partner else likeliest_partner(voyage)
}

fn Session.waiting_partner(self) -> Size? {
  for move in @waiting {
    if move is :open_sluice(partner) { return partner }
  }

  none
}

// Whether the player picked the partner, rather than having it suggested.
pub fn Session.is_aimed(self) -> Bool {
  @hovered_partner is not none or @chosen_partner is not none
}

pub fn Session.give(edit self, order: Order) {
  @has_lapsed = false
  match order {
    :sail(heading) => @sail(heading)
    :aim(turn) => @aim(turn)
    :pick(partner) => @pick(partner)
    :open_sluice => @open_sluice()
    :hold_fall => @hold_fall()
    :take_helm(ship) => @take_helm(ship)
    :next_ship => @take_helm((@voyage().helm + 1) % @voyage().ship_count())
    :undo => @undo()
    :restart => @restart()
  }
}

pub fn Session.hover(edit self, partner: Size?) { @hovered_partner = partner }

pub fn Session.aim(edit self, turn: Turn) {
  @choose(next_partner(@voyage(), @partner() else return, turn) else return)
}

// Opens a sluice whose dashed line is on show. For any other, this only shows the line.
pub fn Session.pick(edit self, partner: Size) {
  if @partner() == partner { @open_sluice() } else { @choose(partner) }
}

// A fall waits while the player makes up their mind.
pub fn Session.choose(edit self, partner: Size) {
  @chosen_partner = partner
  @hovered_partner = none
  @is_fall_held = @is_falling()
}

pub fn Session.can_open_sluice(self) -> Bool {
  @voyage().offer(@partner() else return false) is :meeting(_, _)
}

pub fn Session.open_sluice(edit self) {
  if not @can_open_sluice() { return }
  @waiting.push_back(:open_sluice(@partner() else return))
  @advance(0.0)
}

fn Session.is_sail_waiting(self) -> Bool { @waiting.any(move => move is :sail(_)) }

pub fn Session.can_hold_fall(self) -> Bool { @is_falling() or @is_sail_waiting() }

// Stops a fall, even one that a waiting sail has yet to begin, or lowers a stopped one by a meter.
pub fn Session.hold_fall(edit self) {
  if @is_fall_held or @is_sail_waiting() { @waiting.push_back(:sink) }
  @is_fall_held = @is_falling()
  @advance(0.0)
}

// Sails one length, and goes on sailing until `release`. In a fall that's held, this lets go.
pub fn Session.sail(edit self, heading: Heading) {
  @is_fall_held = false
  if @voyage().footing == :steady {
    @waiting.push_back(:sail(heading))
    @held = heading
    @seconds_held = 0.0
  }

  @advance(0.0)
}

pub fn Session.release(edit self, heading: Heading) {
  if @held == heading { @held = none }
}

pub fn Session.take_helm(edit self, ship: Size) {
  if not @take_step(:helm(ship)) { return }
  @cancel_orders()
  @clear_aim()
  @has_bumped = false
}

pub fn Session.credit_engineer(edit self, sluices: Int) {
  require 0 <= sluices <= @voyage().sluices - @voyage().engineer_sluices

  @take_step(:credit(sluices))
}

pub fn Session.undo(edit self) {
  from = @places()
  @take_step(:undo)
  @rewind(from)
}

pub fn Session.restart(edit self) {
  from = @places()
  @take_step(:restart)
  @facing_left = Set()
  @rewind(from)
}

fn Session.rewind(edit self, take from: List<Point>) {
  @drop_all_but_position()
  @motion = Motion { style: :rewinding, from, seconds: 0.2 }
}

// No move begins until the next order, though one that's playing out will finish. The aim stays.
pub fn Session.pause(edit self) {
  claim @is_paused() and identical(@logbook, old @logbook)

  @cancel_orders()
  @is_fall_held = @is_falling()
}

pub fn Session.is_paused(self) -> Bool {
  @waiting.is_empty() and @held is none and (@is_fall_held or not @is_falling())
}

// Pauses, and also drops what a reload wouldn't bring back: the aim, the messages and the motion.
pub fn Session.drop_all_but_position(edit self) {
  @pause()
  @clear_aim()
  @has_bumped = false
  @has_lapsed = false
  @motion = none
}

fn Session.cancel_orders(edit self) {
  @waiting = Deque()
  @held = none
}

fn Session.clear_aim(edit self) {
  @chosen_partner = none
  @hovered_partner = none
}

pub fn Session.advance(edit self, seconds: F64) {
  // Time alone begins no move in a session that's paused.
  claim if (old self).is_paused() { @is_paused() and identical(@logbook, old @logbook) }
  claim @voyage().engineer_sluices == old @voyage().engineer_sluices

  @seconds_held += seconds
  if edit @motion is some(motion) {
    motion.elapsed += seconds
    if motion.progress() < 1.0 { return }
  }

  if @motion?.style is some(style) { @follow_through(style) }
  while @motion is none { @make(@next_move() else return) }
}

// Ends a motion. A wreck or a finished sheet has one more to come.
fn Session.follow_through(edit self, ended: Style) {
  from = @places()
  @motion = none
  if ended == :sinking and @voyage().footing == :steady { @events.push(:landed) }
  if ended == :sinking and @is_wrecked() {
    @events.push(:struck)
    @motion = Motion { style: :breaking_up, from, seconds: 0.6 }
  } else if ended != :mooring and @voyage().is_finished() {
    @motion = Motion { style: :mooring, from, seconds: 0.6 }
  }
}

fn Session.next_move(edit self) -> Move? {
  if @waiting.pop_front() is some(move) { return move }
  if @is_falling() {
    return if @is_fall_held { none } else { :sink }
  }

  if @seconds_held < seconds_to_hold { return none }
  :sail(try @held)
}

spec fn Session.is_sluice_waiting(self) -> Bool { @waiting.any(move => move is :open_sluice(_)) }

fn Session.make(edit self, move: Move) {
  // A sluice goes on waiting only while every height, and so its meeting level, stays the same.
  claim if @is_sluice_waiting() {
    every index, body in old @voyage().bodies { @voyage().bodies[index].height == body.height }
  }

  // No ship is left to fall because its sluice has stopped waiting.
  claim if (old self).is_sluice_waiting() and not @is_sluice_waiting() and @is_falling() {
    @is_fall_held and @has_lapsed
  }

  claim @voyage().engineer_sluices == old @voyage().engineer_sluices

  // An F that waited for a fall in vain counts for nothing.
  if move == :sink and not @is_falling() { return }
  before = copy @voyage()
  is_made = @take_step(step_for(move))
  prove if is_made { before.after(move) == @voyage() } else { before == @voyage() }
  @has_bumped = not is_made and move is :sail(_)
  if not is_made {
    if move is :sail(heading) { @release(heading) }
    if move is :open_sluice(partner) { @lapse(partner) }
    return
  }

  motion = motion_for(move, before, @voyage())
  if move is :sail(heading) { @turn(heading) }
  if move is :open_sluice(partner) {
    @events.push(:traded(before.ship().height, before.bodies[partner].height, motion.seconds))
    @cancel_orders()
    @clear_aim()
  }

  if motion.style != :sailing { @sift_orders_after(move) }
  if not @is_falling() { @is_fall_held = false }
  if @voyage().is_finished() { @events.push(:delivered) }
  @motion = motion
}

// Sails and sluices that were ordered at one height weren't meant for another. Presses of F last as
// long as the fall does, and if a sail has just begun it, the first of them holds it.
fn Session.sift_orders_after(edit self, move: Move) {
  claim not @is_sluice_waiting() and identical(@logbook, old @logbook)
  claim if (old self).is_sluice_waiting() and @is_falling() { @is_fall_held and @has_lapsed }

  if @waiting_partner() is some(partner) { @lapse(partner) }
  is_falling = @is_falling()
  @waiting.retain(next => is_falling and next == :sink)
  if move is :sail(_) and @waiting.pop_front() is not none { @is_fall_held = true }
}

// The player was counting on this sluice, so a fall waits while they look at the new offer.
fn Session.lapse(edit self, partner: Size) {
  @has_lapsed = true
  if @is_falling() { @choose(partner) }
}

fn Session.turn(edit self, heading: Heading) {
  ship = @voyage().helm
  if heading == :left { @facing_left.add(ship) } else { @facing_left.swap_remove(ship) }
}
