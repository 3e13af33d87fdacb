// A move takes effect at once, and a motion is the picture catching up with it.
import ../drawing/marks { Point }
import ../drawing/positions { place_of }
import ../rules/height { meter }
import ../rules/voyage { Move, Voyage }
import ./aim { willing_partners }

const seconds_a_length = 0.17

pub type Style =
  | sailing
  | tipping
  | sinking
  | gliding(ship: Size, partner: Size)
  | breaking_up
  | mooring
  | rewinding

pub data Motion { style: Style, from: List<Point>, seconds: F64, elapsed: F64 = 0.0 }

pub fn motion_for(move: Move, before: Voyage, after: Voyage) -> Motion {
  claim if result.style == :sailing {
    move is :take_helm(_) or (move is :sail(_) and after.ship().height == before.ship().height)
  }

  meters = F64((after.ship().height - before.ship().height).abs()) / F64(meter)
  (style, seconds) = match move {
    :open_sluice(partner) => (Style.gliding(after.helm, partner), 0.55 + 0.09 * meters)
    :sink => (Style.sinking, seconds_a_meter(after))
    :sail(_) if meters > 0.0 => (Style.tipping, seconds_a_length + seconds_a_meter(after))
    else => (Style.sailing, seconds_a_length)
  }

  Motion { style, from: before.bodies.map(place_of), seconds }
}

// A fall is slow while a sluice could end it.
fn seconds_a_meter(voyage: Voyage) -> F64 {
  if voyage.footing is :falling(_) and willing_partners(voyage).size > 0 { 0.45 } else { 0.14 }
}

pub fn Motion.progress(self) -> F64 { min(@elapsed / @seconds, 1.0) }

// Where each body has got to, on its way to its destination.
pub fn Motion.places(self, destinations: [Point]) -> List<Point> {
  (across, down) = @shares()
  List.filled_by(destinations.size, index => {
    (from, to) = (@from[index], destinations[index])
    Point { x: from.x + (to.x - from.x) * across, y: from.y + (to.y - from.y) * down }
  })
}

// How much of the way has been covered, sideways and vertically.
fn Motion.shares(self) -> (F64, F64) {
  time = @progress()
  match @style {
    :sailing | :sinking | :breaking_up => (time, time)

    // The ship has to clear the edge before it drops.
    :tipping => (min(time / 0.4, 1.0), max((time - 0.3) / 0.7, 0.0))
    :gliding(_, _) | :mooring | :rewinding => (ease(time), ease(time))
  }
}

fn ease(time: F64) -> F64 { time * time * (3.0 - 2.0 * time) }
