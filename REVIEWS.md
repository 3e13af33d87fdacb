# Reviews

## 2027-01-08, of 004e663

I drove the built site in headless Chromium, by keys and mouse. I didn't try touch, sound or another
browser. These showed nothing wrong:

- **The proved rules.** On 60 random layouts, a separate model made 17,209 steps, with 6,472 sluices
  (2,032 with an odd unit) and 18 wrecks. The page replayed each game to the same position and counts.
- **Each of the twelve:** its demonstration, with a reload and an undo after it, and 300 random keys
  and clicks, with a reload after every 30.
- **Links** with odd titles, bad numbers, 5,000 ships, and methods of 1,000, 1,002 and 600,002 moves.
- **Storage** that's full or blocked, a tab that's killed, and a browser that won't copy a link.
- **Size.** With 100 of the largest sheets, the page opens in under a second, and All sheets in under
  two. The longest title fits a screen 360 pixels wide.

### Bugs, worst first

Each starts with nothing saved, in a window of 1280 by 800. Columns count from 1.

**1. After Back, a sheet shows an old position, and the next move destroys its saved play.**

- Input: in one tab, open the game, go to another site, and open the game's address again. Press
  Space and two Rights. Press the browser's Back button twice. Press Right, and reload.
- Right answer: Back shows Patience in column 6 at 5 m, and Right takes her to column 7. A sheet is
  to be found as it stood, and there was never a second tab.
- What it did: Back showed the sheet at its start. After the Right and the reload she was in column 5
  at 0 m, with a count of 0. The earlier play and its undos were gone, with no notice. This happened
  in three runs of three.

**2. Links that are opened together lose sheets.**

- Input: open the links of three different sheets in three tabs at once, as opening a folder of
  bookmarks would.
- Right answer: each tab shows its sheet, and all three are listed. README.md says "Opening it adds
  the sheet and puts it on the board", and the office's ticket says that nothing that's opened may
  change another sheet.
- What it did: one or two of the sheets were missing from the saved list. Their tabs showed sheet 1
  of the twelve, with no notice, and the link had gone from the address. This happened in four runs
  of four, and in three of four with the tabs started 50 ms apart. At 150 ms apart, none of four
  lost a sheet.

**3. An R that moves nothing destroys another tab's play.**

- Input: on sheet 1, press Right and Left, after which Restart is disabled. Open a second tab, and
  press Space and two Rights there. Press R in the first tab, and reload the second.
- Right answer: Patience is in column 6 at 5 m. README.md says that an order that does nothing isn't
  playing. That's also the result if the first tab skips the Right and Left.
- What it did: the sheet came back at its start, and the second tab's moves were gone from its undos.

**4. A double click on the way into the office draws on the draft.**

- Input: copy sheet 1 in the office, choose the Harbor tool, and finish a trial by Space and eight
  Rights. Double-click To the office.
- Right answer: the office shows the draft that was just Checked, and offers Issue. The player only
  pressed a button.
- What it did: the harbor moved from columns 12 to 14 at 5 m to column 5 at 10 m, that was saved,
  and Issue was withdrawn. A double click on Drawing office, in All sheets, likewise put rock in
  column 3 at 16 m. Z takes the change back, if it's noticed before a reload.

**5. A click on one basin opens a sluice to another.**

- Input: a sheet of your own, with no rock, a ship in column 1 at 0 m and the harbor in column 3 at
  0 m. Basins A and B both span columns 5 to 10, A at 9 m and B at 8 m. Click the surface of B's
  water in column 5, at 8.15 m.
- Right answer: Patience meets B at 4 m. README.md says to click a basin to open a sluice.
- What it did: she met A at 4.5 m, though nothing of A is drawn there. The dashed line did show A's
  offer first. With A at 4.5 m and B at 4 m, pointing at B's floor or underside chose A too.

### For the owner to decide

These follow a stated rule or a known gap, but each could hurt a player. I saw them all.

- **One key in a forgotten tab replaces a whole game.** Open two tabs on sheet 1. In the first, open
  a sluice, wreck the ship, undo and sail on. Press Right in the second. When the first turns away
  and back, its position, undos and revision are gone for good, with no warning. The ticket says that
  the last tab to play wins. Should the play that it replaces be recoverable?
- **A reload opens whichever sheet any tab last turned to.** Begin a trial, press Next sheet in a
  second tab, and reload the first. It shows sheet 2, though README.md says that a reload leads from
  a trial to the office. Should each tab come back to its own sheet?
- **A browser that's killed loses recent play.** I made 61 moves in 20 seconds, waited ten more, and
  killed all of Chromium. Only the first 16 came back. README.md doesn't mention this.
- **A refused save isn't made up when there's room again.** Fill the storage, press Space on sheet 1,
  turn to sheet 2, free the storage and play there. After a reload, sheet 1 is at its start. And if a
  tab fails to save a new sheet, and another tab then adds one, the first saves none of its later
  sheets either. In both cases the notice stays up.
- **A link can hold a title that the office can't make.** A handwritten one with 28 line breaks in
  its title is accepted, and squeezes the drawing to about 80 pixels high. Should it be refused?
