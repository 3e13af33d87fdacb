import test_tabs { wait }
import ../helpers/keyboard { play }
import ../helpers/opening { open_sheet }
import ../helpers/reading { heights, is_inked, readout }

with test_tabs

test "a sail button goes one length, whether it's clicked or entered" {
  tab = open_sheet(1)
  tab.click("Sail left")
  wait(1s)
  expect is_inked(tab, 2.5, 1.55)
  tab.press_in("Sail left", "enter")
  wait(1s)
  expect is_inked(tab, 1.5, 1.55)
}

test "a restart can be undone" {
  tab = open_sheet(1)
  play(tab, "right right r")
  expect is_inked(tab, 3.5, 1.55) and tab.is_disabled("Restart")
  play(tab, "z")
  expect is_inked(tab, 5.5, 1.55)
}

test "a fall can be held and lowered, and ended by a sluice" {
  tab = open_sheet(8)
  play(tab, "right right right f")
  wait(3s)
  expect heights(tab) == ["10 m"]
  tab.click("Drop 1 m")
  wait(1s)
  expect readout(tab)
    == "Fall held; sail to let go. Meet at 10 m: Patience up 1 m, Basin A down 1 m."
  play(tab, "space")
  expect heights(tab) == ["10 m"] and tab.is_disabled("Hold fall")
}
