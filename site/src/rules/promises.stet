// What a player can rely on in any position on any sheet.
import ./body { ship_at }
import ./height { Height, meter, sheet_columns }
import ./terrain { Spot }
import ./voyage { Heading, Move, Voyage }

pub proof fn a_sluice_is_a_fair_trade(before: Voyage, partner: Size, after: Voyage) {
  require before.after(:open_sluice(partner)) == after

  spec (ship, other) = (before.ship(), before.bodies[partner])
  spec (ship_after, other_after) = (after.ship(), after.bodies[partner])

  // Whatever height one gains, the other loses exactly.
  claim ship_after.height - ship.height == other.height - other_after.height

  // They end level, apart from an odd unit, which the ship gets.
  claim ship_after.height - other_after.height == (ship.height + other.height) % 2

  // Some height changes hands, so a fall can't be ended for nothing, or by the ship alone.
  claim ship_after.height != ship.height and partner != before.helm

  // Neither moves sideways.
  claim ship_after.first == ship.first and other_after.first == other.first

  // Some part of the partner was in clear view.
  claim any column in other.first..=other.last {
    before.terrain.is_in_view(ship.spot(), Spot { column, height: other.height })
  }
}

// Neither side passes through rock or a bridge, even if it would come out clear on the far side.
pub proof fn a_glide_is_clear_all_the_way(before: Voyage, partner: Size, after: Voyage) {
  require before.after(:open_sluice(partner)) == after

  claim every index, body in before.bodies {
    to = after.bodies[index].height
    every height in min(body.height, to)..=max(body.height, to) {
      body.has_room_at(before.terrain, height)
    }
  }
}

// A sluice opens just when a meeting was offered, and both go to the heights in that offer.
pub proof fn a_sluice_keeps_to_its_offer(before: Voyage, partner: Size) {
  require before.footing is not :wrecked(_)

  claim match before.after(:open_sluice(partner)) {
    some(after) =>
      before.offer(partner) == :meeting(after.ship().height, after.bodies[partner].height)
    none => before.offer(partner) is :refused(_)
  }
}

// Nothing in clear view is refused, if it's at another height and both have room to glide.
pub proof fn anything_in_view_will_trade(voyage: Voyage, partner: Size, seen: Spot) {
  require partner < voyage.bodies.size

  spec (ship, other) = (voyage.ship(), voyage.bodies[partner])
  spec sum = ship.height + other.height

  require other.first <= seen.column <= other.last and seen.height == other.height
  require voyage.terrain.is_in_view(ship.spot(), seen) and (ship.height - other.height).abs() > 1
  require ship.can_glide(voyage.terrain, sum - sum / 2) and other.can_glide(voyage.terrain, sum / 2)

  claim voyage.offer(partner) is :meeting(_, _)
}

spec fn column_ahead(voyage: Voyage, heading: Heading) -> Int {
  if heading == :left { voyage.ship().first - 1 } else { voyage.ship().first + 1 }
}

// A steady ship can sail just when the next column is on the sheet, and has room for it.
pub proof fn a_ship_sails_wherever_it_has_room(voyage: Voyage, heading: Heading) {
  spec (column, height) = (column_ahead(voyage, heading), voyage.ship().height)

  claim (voyage.after(:sail(heading)) is not none)
    == (voyage.footing == :steady
      and 0 <= column < sheet_columns
      and ship_at(column, height).has_room_at(voyage.terrain, height))
}

pub proof fn a_ship_sails_one_column(before: Voyage, heading: Heading, after: Voyage) {
  require before.after(:sail(heading)) == after

  claim after.helm == before.helm and after.ship().first == column_ahead(before, heading)
}

// A ship sinks just when it's falling, and goes straight down.
pub proof fn a_fall_goes_straight_down(before: Voyage) {
  claim match before.after(:sink) {
    some(after) => before.footing is :falling(_)
      and after.helm == before.helm
      and after.ship().first == before.ship().first
    none => before.footing is not :falling(_)
  }
}

// A ship that sails or sinks goes down a meter, unless it comes to a surface first.
pub proof fn a_fall_stops_at_the_first_surface(before: Voyage, move: Move, after: Voyage) {
  require move is :sail(_) | :sink
  require before.after(move) == after

  spec (column, from, to) = (after.ship().first, before.ship().height, after.ship().height)

  claim from - meter <= to <= from
  claim every height in to + 1..=from { not before.has_surface_at(column, height) }
  claim (after.footing is :falling(_)) == not before.has_surface_at(column, to)
  claim if after.footing is :falling(_) { to == from - meter }

  prove every index, body in before.bodies { body.kind == :ship or after.bodies[index] == body }
  prove before.has_surface_at(column, to) == after.has_surface_at(column, to)
}

// The helm passes from a steady ship to any other ship, and that moves nothing.
pub proof fn the_helm_passes_to_any_other_ship(before: Voyage, ship: Size) {
  spec is_other_ship =
    ship < before.bodies.size and before.bodies[ship].kind == :ship and ship != before.helm

  claim (before.after(:take_helm(ship)) is not none)
    == (before.footing == :steady and is_other_ship)
  claim if before.after(:take_helm(ship)) is some(after) {
    after.helm == ship and after.bodies == before.bodies and after.footing == :steady
  }
}

// A ship is never wrecked by a sluice, or by a drop that it's rated for.
pub proof fn only_a_long_fall_wrecks(before: Voyage, move: Move, after: Voyage) {
  require before.after(move) == after

  claim if after.footing is :wrecked(from) {
    move == :sink and before.footing == :falling(from) and from - after.ship().height > 3 * meter
  }
}

// A fall is measured from the height at which the ship sailed off, until it lands or opens a
// sluice.
pub proof fn a_fall_is_measured_from_its_start(before: Voyage, move: Move, after: Voyage) {
  require before.after(move) == after

  claim if after.footing is :falling(from) {
    match move {
      :sail(_) => from == before.ship().height
      :sink => before.footing == :falling(from)
      else => false
    }
  }
}

pub proof fn a_long_fall_wrecks(before: Voyage, from: Height, after: Voyage) {
  require before.footing == :falling(from) and before.after(:sink) == after
  require before.has_surface_at(after.ship().first, after.ship().height)

  claim (after.footing == :wrecked(from)) == (from - after.ship().height > 3 * meter)
}

pub proof fn nothing_moves_after_a_wreck(voyage: Voyage, move: Move) {
  require voyage.footing is :wrecked(_)

  claim voyage.after(move) is none
}

// A sheet is finished just when every ship is on the quay, and none is falling or wrecked.
pub proof fn the_whole_convoy_has_to_arrive(voyage: Voyage) {
  claim voyage.is_finished()
    == (voyage.footing == :steady and every body in voyage.bodies {
      body.kind == :basin or voyage.terrain.is_on_quay(body.spot())
    })
}
