// All sheets and How to play. No move begins while either is open.
import ./game

pub type Dialog = register | instructions

pub var shown: Dialog? = none

pub fn open(wanted: Dialog) {
  @shown = wanted
  game.pause()
}

pub fn close() {
  @shown = none
  game.resume_demonstration()
}
