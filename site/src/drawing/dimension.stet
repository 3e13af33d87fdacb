import ./marks { Mark, shape }

// A vertical dimension line, with a tick at each end and an arrowhead where it's going.
pub fn dimension(x: F64, from: F64, to: F64) -> List<Mark> {
  barb = (from - to).clamp(-13.0, 13.0)
  [
    shape("M{x} {from}V{to}M{x - 8.0} {from}h16M{x - 8.0} {to}h16", :medium),
    shape("M{x} {to}l-4.5 {barb}h9Z", none, fill: :ink),
  ]
}
