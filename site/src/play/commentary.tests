import ../rules/plan { read_plan }

expect describe_offer(read_plan("1...\n#..2\n#_.#"), 1)
  == "Patience has no room to go down to meet Aggregate."

expect describe_offer(read_plan("2...\n#..1\n#_.#"), 1)
  == "Aggregate has no room to come down to meet Patience."
