import test_tabs { css }
import ./helpers/opening { open_sheet }

with test_tabs

test "the page fits a phone" {
  tab = open_sheet(12)
  tab.resize(360, 740)
  expect not tab.overflows_horizontally(css("html")) and tab.is_disabled("Next sheet")
}

test "random use doesn't break the page" {
  set_time_limit(120s)
  open_sheet(11).run_random_steps(60)
}
