import ./marks { Mark }

pub fn words(marks: [Mark]) -> List<Text> {
  marks.filter_map(mark => if mark is :label(it) { some(it.text) } else { none })
}
