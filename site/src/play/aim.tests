import ../rules/plan { read_plan }

const harbor_approach = read_plan("""
  ....A.
  ..B...
  12..._
  """)

test "a partner that would trade is preferred to a nearer one that wouldn't" {
  expect likeliest_partner(harbor_approach) == 3
  expect willing_partners(harbor_approach) == [3, 2]
}

test "aiming goes by height, and comes round again" {
  expect next_partner(harbor_approach, 3, :higher) == 2
  expect next_partner(harbor_approach, 3, :lower) == 1
  expect next_partner(harbor_approach, 2, :higher) == 1
}
