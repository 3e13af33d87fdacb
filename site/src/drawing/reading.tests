import ./marks { Mark, Pen }

pub fn words(marks: [Mark]) -> List<Text> {
  marks.filter_map(mark => if mark is :label(it) { some(it.text) } else { none })
}

pub fn outlines(marks: [Mark], pen: Pen) -> List<Text> {
  marks.filter_map(mark => if mark is :shape(it) and it.pen == pen {
    some(it.outline)
  } else {
    none
  })
}
