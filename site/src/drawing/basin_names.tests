// The search for a free patch relies on this. No name is narrower.
expect patch_for("BASIN E  1 m", Point {}, name_size).width >= 100.0
