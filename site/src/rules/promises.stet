// What a player can rely on in any position on any sheet.
import ./height { meter }
import ./terrain { Spot }
import ./voyage { Move, Voyage }

pub proof fn a_sluice_is_a_fair_trade(before: Voyage, partner: Size, after: Voyage) {
  require before.after(:open_sluice(partner)) == after

  spec (ship, other) = (before.ship(), before.bodies[partner])
  spec (ship_after, other_after) = (after.ship(), after.bodies[partner])

  // Whatever height one gains, the other loses exactly.
  claim ship_after.height - ship.height == other.height - other_after.height

  // They end level, apart from an odd unit, which the ship gets.
  claim ship_after.height - other_after.height == (ship.height + other.height) % 2

  // Neither moves sideways.
  claim ship_after.first == ship.first and other_after.first == other.first

  // Some part of the partner was in clear view.
  claim any column in other.first..=other.last {
    before.terrain.is_in_view(ship.spot(), Spot { column, height: other.height })
  }
}

// Neither side passes through rock or a bridge, even if it would come out clear on the far side.
pub proof fn a_glide_is_clear_all_the_way(before: Voyage, partner: Size, after: Voyage) {
  require before.after(:open_sluice(partner)) == after

  claim every index, body in before.bodies {
    to = after.bodies[index].height
    every height in min(body.height, to)..=max(body.height, to) {
      body.has_room_at(before.terrain, height)
    }
  }
}

// A sluice opens just when a meeting was offered, and both go to the heights in that offer.
pub proof fn a_sluice_keeps_to_its_offer(before: Voyage, partner: Size) {
  require before.footing is not :wrecked(_)

  claim match before.after(:open_sluice(partner)) {
    some(after) =>
      before.offer(partner) == :meeting(after.ship().height, after.bodies[partner].height)
    none => before.offer(partner) is :refused(_)
  }
}

// Nothing in clear view is refused, if it's at another height and both have room to glide.
pub proof fn anything_in_view_will_trade(voyage: Voyage, partner: Size, seen: Spot) {
  require partner < voyage.bodies.size

  spec (ship, other) = (voyage.ship(), voyage.bodies[partner])
  spec sum = ship.height + other.height

  require other.first <= seen.column <= other.last and seen.height == other.height
  require voyage.terrain.is_in_view(ship.spot(), seen) and (ship.height - other.height).abs() > 1
  require ship.can_glide(voyage.terrain, sum - sum / 2) and other.can_glide(voyage.terrain, sum / 2)

  claim voyage.offer(partner) is :meeting(_, _)
}

// A ship is never wrecked by a sluice, or by a drop that it's rated for.
pub proof fn only_a_long_fall_wrecks(before: Voyage, move: Move, after: Voyage) {
  require before.after(move) == after

  claim if after.footing is :wrecked(from) {
    move == :sink and before.footing == :falling(from) and from - after.ship().height > 3 * meter
  }
}
