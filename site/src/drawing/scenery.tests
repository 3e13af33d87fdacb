import ../rules/plan { read_plan }

expect hatch(0.0, 0.0, 24.0, 12.0) == "M0 0L0 0M0 12L12 0M12 12L24 0"

test "rock is outlined where it meets the air, and not where it meets more rock" {
  outline = rock_outline(read_plan("1##_").terrain)
  expect outline.contains("M156 662v-36") and outline.contains("M300 662v-36")
  expect outline.contains("M156 626h72") and outline.contains("M228 626h72")
  expect not outline.contains("M228 662")
}

test "each figure on the scale is beside its own height" {
  figures = height_scale()
    .filter_map(mark => if mark is :label(it) { some((it.text, it.at.y)) } else { none })
  expect figures.size == 10
  for (text, y) in figures { expect text == "{(662.0 - y) / 36.0} m" }
}
