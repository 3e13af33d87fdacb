// Where everything on a sheet is, and the moves that change that. Other files can't move anything,
// so the claims here hold whatever the page does.
import ./body { Body, ship_at }
import ./height { Column, Height, meter }
import ./sluice { Offer, offer_between }
import ./terrain { Spot, Terrain }

must only panic explicitly

// The longest fall that a ship survives.
pub const rated_drop = 3 * meter

pub table Heading | step: Int {
  left            | -1
  right           | 1
}

// What's happening to the ship that has the helm. A steady ship keeps its level until it sails,
// even with nothing under it.
pub type Footing = steady | falling(from: Height) | wrecked(from: Height)

// Ships and basins are named by their places in `bodies`. A fall takes a `sink` for each meter.
pub type Move = take_helm(ship: Size) | sail(Heading) | sink | open_sluice(partner: Size)

// What a finished sheet is stamped. Only an approval goes in the register.
pub type StampKind = approved | assisted | demonstrated

pub type Voyage {
  pub readonly terrain: Terrain,
  pub readonly bodies: List<Body>,
  pub readonly helm: Size = 0,
  pub readonly footing: Footing = :steady,
  pub readonly sluices: Int = 0,

  // How many of those sluices the engineer opened.
  pub engineer_sluices: Int = 0,

  // Whether the engineer, and not the player, made the move that finished the sheet.
  pub was_demonstrated: Bool = false,
}
  claim @helm < @bodies.size and @bodies[@helm].kind == :ship
  // Nothing is ever inside rock or a bridge.
  claim every body in @bodies { body.fits(@terrain) }

// Returns none unless the first body is a ship, and everything has room.
pub fn Voyage.begin(take terrain: Terrain, take bodies: List<Body>) -> Voyage? {
  claim if result is some(start) {
    start.terrain == terrain
      and start.bodies == bodies
      and start.footing == :steady
      and start.sluices == 0
      and start.engineer_sluices == 0
  }

  if bodies.is_empty() or bodies[0].kind != :ship { return none }
  if not bodies.all(body => body.fits(terrain)) { return none }
  Voyage { terrain, bodies }
}

// The ship that has the helm.
pub fn Voyage.ship(self) -> Body { @bodies[@helm] }

pub fn Voyage.ship_count(self) -> Size { @bodies.count(body => body.kind == :ship) }

pub fn Voyage.is_berthed(self, index: Size) -> Bool {
  claim result
    == (index < @bodies.size
      and @bodies[index].kind == :ship
      and @terrain.is_on_quay(@bodies[index].spot())
      and not (index == @helm and @footing is :falling(_) | :wrecked(_)))

  body = @bodies.get(index) else return false
  if body.kind != :ship or (index == @helm and @footing != :steady) { return false }
  harbor = @terrain.harbor
  harbor.first <= body.first <= harbor.last and body.height == harbor.level
}

pub fn Voyage.is_finished(self) -> Bool {
  // No ship may be left behind, and a wreck on the quay doesn't count.
  claim if result { @footing == :steady }
  claim result == (every i in 0..@bodies.size { @bodies[i].kind == :basin or @is_berthed(i) })

  for index, body in @bodies {
    if body.kind == :ship and not @is_berthed(index) { return false }
  }

  true
}

pub fn Voyage.stamp_kind(self) -> StampKind {
  if @was_demonstrated { return :demonstrated }
  if @engineer_sluices == 0 { :approved } else { :assisted }
}

// Returns false if the move can't be made.
pub fn Voyage.make(edit self, move: Move) -> Bool {
  claim result or identical(self, old self)
  claim @terrain == old @terrain and @bodies.size == old @bodies.size

  // No ship leaves the convoy, and no basin changes its shape or moves sideways.
  claim every i, body in old @bodies {
    @bodies[i].kind == body.kind
      and (body.kind == :ship or (@bodies[i].first, @bodies[i].last) == (body.first, body.last))
  }

  // The vessel is not rated for jumping: without a sluice, nothing gains any height.
  claim if move is not :open_sluice(_) {
    every i in 0..@bodies.size { @bodies[i].height <= (old @bodies)[i].height }
  }

  // Nothing moves but the ship that has the helm, and its partner in a sluice.
  claim move is :take_helm(_) or @helm == old @helm
  claim every i in 0..@bodies.size {
    i == @helm or move == :open_sluice(i) or @bodies[i] == (old @bodies)[i]
  }

  // No move makes height out of nothing, and a sluice loses none.
  claim total_height(@bodies) <= total_height(old @bodies)
  claim if move is :open_sluice(_) { total_height(@bodies) == total_height(old @bodies) }

  // A result is the number of sluices that were opened.
  claim @sluices == old @sluices + (if result and move is :open_sluice(_) { 1 } else { 0 })
  claim @engineer_sluices == old @engineer_sluices

  match move {
    :take_helm(ship) => @take_helm(ship)
    :sail(heading) => @sail(heading)
    :sink => @sink()
    :open_sluice(partner) => @open_sluice(partner)
  }
}

// Where a move would lead, or none if it can't be made.
pub fn Voyage.after(self, move: Move) -> Voyage? {
  var next = self
  if next.make(move) { next } else { none }
}

spec fn total_height(bodies: [Body]) -> Int { bodies.sum(body => body.height) }

fn Voyage.take_helm(edit self, index: Size) -> Bool {
  body = @bodies.get(index) else return false
  if @footing != :steady or body.kind != :ship or index == @helm { return false }
  @helm = index
  true
}

// Sailing off an edge includes the first meter of the fall, so crossing a gap always costs height.
fn Voyage.sail(edit self, heading: Heading) -> Bool {
  if @footing != :steady { return false }
  column = Column.of(@ship().first + heading.step) else return false
  moved = ship_at(column, @ship().height)
  if not moved.fits(@terrain) { return false }
  @bodies[@helm] = moved
  @footing = :falling(moved.height)
  @sink()
}

fn Voyage.sink(edit self) -> Bool {
  claim if @footing is :falling(_) { not @has_surface_at(@ship().first, @ship().height) }

  :falling(from) = @footing else return false
  ship = @ship()
  floor = @floor_below(ship.spot())
  height = max(floor, ship.height - meter)
  @bodies[@helm] = ship_at(ship.first, height)
  if height == floor {
    @footing = if from - floor > rated_drop { :wrecked(from) } else { :steady }
  }

  true
}

// What a sluice from the ship that has the helm would do.
pub fn Voyage.offer(self, partner: Size) -> Offer {
  body = @bodies.get(partner) else return :refused(:out_of_view)
  offer_between(@terrain, @ship(), body)
}

// This also ends a fall, however long it has been.
fn Voyage.open_sluice(edit self, partner: Size) -> Bool {
  if @footing is :wrecked(_) { return false }
  :meeting(ship_height, partner_height) = @offer(partner) else return false
  @bodies[@helm].height = ship_height
  @bodies[partner].height = partner_height
  @footing = :steady
  @sluices += 1
  true
}

// Whether a ship would rest here: on the foot of the sheet, on rock or a bridge, or in a basin.
pub spec fn Voyage.has_surface_at(self, column: Int, height: Int) -> Bool {
  height == 0
    or (any block in @terrain.blocks { block.column == column and block.top == height })
    or (any body in @bodies {
      body.kind == :basin and body.first <= column <= body.last and body.height == height
    })
}

// The height at which a ship would land, if it fell from a spot.
pub fn Voyage.floor_below(self, spot: Spot) -> Height {
  claim @terrain.ground_below(spot) <= result <= spot.height
  claim @has_surface_at(spot.column, result)
  claim every height in result + 1..=spot.height { not @has_surface_at(spot.column, height) }

  var floor = @terrain.ground_below(spot)
  for body in @bodies {
    if body.is_basin_under(spot) { floor = max(floor, body.height) }
  }

  floor
}
