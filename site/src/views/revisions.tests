import test_tabs { css, wait }
import ../helpers/keyboard { play }
import ../helpers/opening { open_sheet }

with test_tabs

test "the revisions are listed latest first, and their remarks come round again" {
  set_time_limit(120s)
  tab = open_sheet(1)
  play(tab, "space")
  for _ in 0..8 {
    play(tab, "left")
    wait(3s)
    play(tab, "z")
  }

  tab.reload()
  expect tab.texts(css(".revisions li")) == [
    "Rev. H Patience fell 5 m. Now supplied in two parts.",
    "Rev. G Patience fell 5 m. See previous revisions.",
    "Rev. F Patience fell 5 m. Keel made optional.",
    "Rev. E Patience fell 5 m. Ventilation improved.",
    "Rev. D Patience fell 5 m. Cargo delivered early.",
    "Rev. C Patience fell 5 m. Ground found to be as drawn.",
    "Rev. B Patience fell 5 m. Hull shortened to suit.",
    "Rev. A Patience fell 5 m. Now supplied in two parts.",
  ]
}
