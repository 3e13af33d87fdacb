// Choosing what to open a sluice to.
import ../rules/voyage { Voyage }

pub table Turn | step: Int {
  lower        | -1
  higher       | 1
}

// Everything but the ship that has the helm, from lowest to highest.
fn partners(voyage: Voyage) -> List<Size> {
  var found = List<Size>()
  for index in 0..voyage.bodies.size {
    if index != voyage.helm { found.push(index) }
  }

  found.sorted_by(index => voyage.bodies[index].height)
}

pub fn willing_partners(voyage: Voyage) -> List<Size> {
  partners(voyage).filter(index => voyage.offer(index) is :meeting(_, _))
}

// The nearest partner that would trade. If there's none, this is still the nearest, so that the
// player can be told why not.
pub fn likeliest_partner(voyage: Voyage) -> Size? {
  column = voyage.ship().first
  partners(voyage).min_by(index => {
    body = voyage.bodies[index]
    distance = (column.clamp(body.first, body.last) - column).abs()
    (voyage.offer(index) is :refused(_), distance, body.kind == :ship)
  })
}

// This goes round from the highest to the lowest.
pub fn next_partner(voyage: Voyage, current: Size, turn: Turn) -> Size? {
  choices = partners(voyage)
  choices[(try choices.find(current) + turn.step).floor_mod(choices.size)]
}
