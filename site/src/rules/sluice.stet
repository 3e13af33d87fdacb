// What would happen if a ship opened a sluice. The dashed line and the move itself both come from
// here, so they can't disagree.
import ./body { Body }
import ./height { Column, Height, meet }
import ./terrain { Spot, Terrain }

must not panic

pub type Refusal = out_of_view | already_level | ship_blocked | partner_blocked

pub type Offer = meeting(ship: Height, partner: Height) | refused(Refusal)

pub fn offer_between(terrain: Terrain, ship: Body, partner: Body) -> Offer {
  (ship_height, partner_height) = meet(ship.height, partner.height)
  if column_in_view(terrain, ship, partner) is none { return :refused(:out_of_view) }
  if ship_height == ship.height { return :refused(:already_level) }
  if not ship.can_glide(terrain, ship_height) { return :refused(:ship_blocked) }
  if not partner.can_glide(terrain, partner_height) { return :refused(:partner_blocked) }
  :meeting(ship_height, partner_height)
}

// The nearest of the partner's columns that the ship can see. Any part of a basin will do.
pub fn column_in_view(terrain: Terrain, ship: Body, partner: Body) -> Column? {
  claim match result {
    some(column) => partner.first <= column <= partner.last and sees(terrain, ship, partner, column)
    none => every column in partner.first..=partner.last {
      not sees(terrain, ship, partner, column)
    }
  }

  var nearest: Column? = none
  for column in partner.first..=partner.last {
    if not sees(terrain, ship, partner, column) { continue }
    if nearest is some(best) and (best - ship.first).abs() <= (column - ship.first).abs() { break }
    nearest = column
  }

  nearest
}

fn sees(terrain: Terrain, ship: Body, partner: Body, column: Column) -> Bool {
  terrain.is_in_view(ship.spot(), Spot { column, height: partner.height })
}
