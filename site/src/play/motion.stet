// A move takes effect at once, and a motion is the picture catching up with it.
import ../drawing/marks { Point }

pub type Style =
  | sailing
  | tipping
  | sinking
  | gliding(ship: Size, partner: Size)
  | breaking_up
  | rewinding

pub data Motion { style: Style, from: List<Point>, seconds: F64, elapsed: F64 = 0.0 }

pub fn Motion.progress(self) -> F64 { min(@elapsed / @seconds, 1.0) }

// Where each body has got to, on its way to its destination.
pub fn Motion.places(self, destinations: [Point]) -> List<Point> {
  (across, down) = @shares()
  List.filled_by(destinations.size, index => {
    (from, to) = (@from[index], destinations[index])
    Point { x: from.x + (to.x - from.x) * across, y: from.y + (to.y - from.y) * down }
  })
}

// How much of the way has been covered, sideways and vertically.
fn Motion.shares(self) -> (F64, F64) {
  time = @progress()
  match @style {
    :sailing | :sinking | :breaking_up => (time, time)

    // The ship has to clear the edge before it drops.
    :tipping => (min(time / 0.4, 1.0), max((time - 0.3) / 0.7, 0.0))
    :gliding(_, _) | :rewinding => (ease(time), ease(time))
  }
}

fn ease(time: F64) -> F64 { time * time * (3.0 - 2.0 * time) }
