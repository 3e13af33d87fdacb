// A sheet being played in real time. This turns a player's orders and the passing seconds into
// moves, and knows nothing about the page.
import ../drawing/fleet { place_of }
import ../drawing/marks { Point }
import ../rules/logbook { Logbook }
import ../rules/voyage { Heading, Move, Voyage }
import ./motion { Motion, Style }

// A press that's shorter than this sails just one length.
const seconds_to_hold = 0.24

pub type Session {
  pub readonly logbook: Logbook,
  pub readonly motion: Motion? = none,
  pub readonly facing_left: Set<Size> = Set(),

  // Moves that were ordered while another was playing out.
  waiting: Deque<Move> = Deque(),
  held: Heading? = none,
  seconds_held: F64 = 0.0,
}

pub fn Session.new(start: Voyage) -> Session { Session { logbook: Logbook(start) } }

pub fn Session.voyage(self) -> read Voyage { @logbook.voyage }

pub fn Session.places(self) -> List<Point> {
  destinations = @voyage().bodies.map(place_of)
  if @motion is some(motion) { motion.places(destinations) } else { destinations }
}

pub fn Session.is_falling(self) -> Bool { @voyage().footing is :falling(_) }

// Whether the passing of time would change anything.
pub fn Session.is_busy(self) -> Bool { @motion is not none or @held is not none }

// Sails one length, and goes on sailing until `release`.
pub fn Session.sail(edit self, heading: Heading) {
  if @voyage().footing == :steady {
    @waiting.push_back(:sail(heading))
    @held = heading
    @seconds_held = 0.0
  }

  @advance(0.0)
}

pub fn Session.release(edit self, heading: Heading) {
  if @held == heading { @held = none }
}

pub fn Session.take_helm(edit self, ship: Size) {
  if @logbook.make(:take_helm(ship)) { @drop_orders() }
}

pub fn Session.undo(edit self) {
  from = @places()
  @logbook.undo()
  @rewind(from)
}

pub fn Session.restart(edit self) {
  from = @places()
  @logbook.restart()
  @facing_left = Set()
  @rewind(from)
}

fn Session.rewind(edit self, take from: List<Point>) {
  @drop_orders()
  @motion = Motion { style: :rewinding, from, seconds: 0.2 }
}

fn Session.drop_orders(edit self) {
  @waiting = Deque()
  @held = none
}

pub fn Session.advance(edit self, seconds: F64) {
  @seconds_held += seconds
  if edit @motion is some(motion) {
    motion.elapsed += seconds
    if motion.progress() < 1.0 { return }
  }

  @motion = none
  while @motion is none { @make(@next_move() else return) }
}

fn Session.next_move(edit self) -> Move? {
  if @waiting.pop_front() is some(move) { return move }
  if @is_falling() { return :sink }
  if @seconds_held < seconds_to_hold { return none }
  :sail(try @held)
}

fn Session.make(edit self, move: Move) {
  from = @places()
  height_before = @voyage().ship().height
  if not @logbook.make(move) {
    if move is :sail(heading) { @release(heading) }
    return
  }

  if move is :sail(heading) { @turn(heading) }

  // Orders that were given on the level weren't meant for the foot of a cliff.
  has_dropped = @voyage().ship().height < height_before
  if has_dropped { @waiting = Deque() }

  (style, seconds) = match move {
    :take_helm(_) => return
    :sail(_) if has_dropped => (Style.tipping, 0.4)
    :sail(_) => (Style.sailing, 0.17)
    :sink => (Style.sinking, 0.15)
    :open_sluice(partner) => (Style.gliding(@voyage().helm, partner), 1.0)
  }

  @motion = Motion { style, from, seconds }
}

fn Session.turn(edit self, heading: Heading) {
  ship = @voyage().helm
  if heading == :left { @facing_left.add(ship) } else { @facing_left.swap_remove(ship) }
}
