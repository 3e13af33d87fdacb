test "every sheet is finished by its method" {
  expect the_twelve.filter(sheet => not is_finished_by_method(sheet)).map(sheet => sheet.title)
    == []
}

test "a method that leaves a ship behind, or makes a refused move, doesn't count" {
  method = each("@A >>>>>vv>>", "@A @A >>>>>vv>> 2 >>> @A >>>>>>>")
  expect not is_finished_by_method(Standard { ..the_twelve[2], method })
}

expect the_twelve.map(sheet => estimate_for(sheet.method)) == [1, 2, 2, 3, 3, 6, 1, 1, 3, 3, 4, 11]

test "every method is written as it was read, but for its spaces" {
  sheet = the_twelve[each(0..the_twelve.size)]
  expect write_method(moves_of(sheet), read_plan(sheet.plan).ship_count())
    == sheet.method.replace(" ", "")
}
