# Reviews

## 2027-01-08, of 004e663

I drove the built site in headless Chromium, by keys and mouse. I didn't try touch, sound or another
browser. These showed nothing wrong:

- **The proved rules.** On 60 random layouts, a separate model made 17,209 steps, with 6,472 sluices
  (2,032 with an odd unit) and 18 wrecks. The page replayed each game to the same position and counts.
- **Each of the twelve:** its demonstration, with a reload and an undo after it, and 300 random keys
  and clicks, with a reload after every 30.
- **Links** with odd titles, bad numbers, 5,000 ships, and methods of 1,000, 1,002 and 600,002 moves.
- **Storage** that's full or blocked, a tab that's killed, and a browser that won't copy a link.
- **Size.** With 100 of the largest sheets, the page opens in under a second, and All sheets in under
  two. The longest title fits a screen 360 pixels wide.

### Bugs, worst first

Each starts with nothing saved, in a window of 1280 by 800. Columns count from 1.

**1. After Back, a sheet shows an old position, and the next move destroys its saved play.**

- Input: in one tab, open the game, go to another site, and open the game's address again. Press
  Space and two Rights. Press the browser's Back button twice. Press Right, and reload.
- Right answer: Back shows Patience in column 6 at 5 m, and Right takes her to column 7. A sheet is
  to be found as it stood, and there was never a second tab.
- What it did: Back showed the sheet at its start. After the Right and the reload she was in column 5
  at 0 m, with a count of 0. The earlier play and its undos were gone, with no notice. This happened
  in three runs of three.

**2. Links that are opened together lose sheets.**

- Input: open the links of three different sheets in three tabs at once, as opening a folder of
  bookmarks would.
- Right answer: each tab shows its sheet, and all three are listed. README.md says "Opening it adds
  the sheet and puts it on the board", and the office's ticket says that nothing that's opened may
  change another sheet.
- What it did: one or two of the sheets were missing from the saved list. Their tabs showed sheet 1
  of the twelve, with no notice, and the link had gone from the address. This happened in four runs
  of four, and in three of four with the tabs started 50 ms apart. At 150 ms apart, none of four
  lost a sheet.

**3. An R that moves nothing destroys another tab's play.**

- Input: on sheet 1, press Right and Left, after which Restart is disabled. Open a second tab, and
  press Space and two Rights there. Press R in the first tab, and reload the second.
- Right answer: Patience is in column 6 at 5 m. README.md says that an order that does nothing isn't
  playing. That's also the result if the first tab skips the Right and Left.
- What it did: the sheet came back at its start, and the second tab's moves were gone from its undos.

**4. A double click on the way into the office draws on the draft.**

- Input: copy sheet 1 in the office, choose the Harbor tool, and finish a trial by Space and eight
  Rights. Double-click To the office.
- Right answer: the office shows the draft that was just Checked, and offers Issue. The player only
  pressed a button.
- What it did: the harbor moved from columns 12 to 14 at 5 m to column 5 at 10 m, that was saved,
  and Issue was withdrawn. A double click on Drawing office, in All sheets, likewise put rock in
  column 3 at 16 m. Z takes the change back, if it's noticed before a reload.

**5. A click on one basin opens a sluice to another.**

- Input: a sheet of your own, with no rock, a ship in column 1 at 0 m and the harbor in column 3 at
  0 m. Basins A and B both span columns 5 to 10, A at 9 m and B at 8 m. Click the surface of B's
  water in column 5, at 8.15 m.
- Right answer: Patience meets B at 4 m. README.md says to click a basin to open a sluice.
- What it did: she met A at 4.5 m, though nothing of A is drawn there. The dashed line did show A's
  offer first. With A at 4.5 m and B at 4 m, pointing at B's floor or underside chose A too.

### For the owner to decide

These follow a stated rule or a known gap, but each could hurt a player. I saw them all.

- **One key in a forgotten tab replaces a whole game.** Open two tabs on sheet 1. In the first, open
  a sluice, wreck the ship, undo and sail on. Press Right in the second. When the first turns away
  and back, its position, undos and revision are gone for good, with no warning. The ticket says that
  the last tab to play wins. Should the play that it replaces be recoverable?
- **A reload opens whichever sheet any tab last turned to.** Begin a trial, press Next sheet in a
  second tab, and reload the first. It shows sheet 2, though README.md says that a reload leads from
  a trial to the office. Should each tab come back to its own sheet?
- **A browser that's killed loses recent play.** I made 61 moves in 20 seconds, waited ten more, and
  killed all of Chromium. Only the first 16 came back. README.md doesn't mention this.
- **A refused save isn't made up when there's room again.** Fill the storage, press Space on sheet 1,
  turn to sheet 2, free the storage and play there. After a reload, sheet 1 is at its start. And if a
  tab fails to save a new sheet, and another tab then adds one, the first saves none of its later
  sheets either. In both cases the notice stays up.
- **A link can hold a title that the office can't make.** A handwritten one with 28 line breaks in
  its title is accepted, and squeezes the drawing to about 80 pixels high. Should it be refused?

## 2027-01-08, a second look, of db7f4f5

The code is the same as above, so I looked where that review didn't. I drove the built site in
headless Chromium. Touch, keyboard layouts and the input method were emulated, and I tried no real
phone or other browser. These showed nothing wrong:

- **One finger.** All twelve were Approved by tapping the buttons, on a screen of 390 by 844. Their
  tones were started, and none after Mute and a reload. I couldn't listen to them.
- **Twelve screen sizes,** from 320 by 568 to 2560 by 1440. Every button could be reached, in the
  office and with an Assisted or Checked stamp on show.
- **The office.** It agreed with a separate model over 600 random drags and undos, by touch and by
  keys, of which 183 were refused. The draft and your list outlasted Back, and the draft kept another
  tab's edit. A quick double click on Remove doesn't confirm it.
- **Text.** 30 titles and notes of full length, in odd Unicode, came back exactly through their links.
- **2,500 random actions** in two tabs, across play, the office, dialogs, links and reloads, gave no
  panic.

### Bugs, worst first

Each starts with nothing saved. Columns count from 1.

**6. Only looking at a tab that was left in a fall destroys another tab's later play.**

- Input: on sheet 7, press three Rights, and open the game in a second tab during the fall, so that
  the first is hidden. The second shows the fall held at 11 m. Press Space and four Rights there.
  Look at the first tab for six seconds, press nothing, and close it. Reload the second.
- Right answer: Patience is at 6.5 m, with a count of 1 and no revision. The second tab gave the last
  order, and the ticket says "Only looking at a sheet isn't playing it."
- What it did: she came back wrecked, with Rev. A and a count of 0. Z led to the ledge, so the second
  tab's play was gone for good, with no notice. This happened in three runs of three.

**7. While one thumb is on Sail, the other can't open the sluice or hold the fall.**

- Input: on sheet 7, by touch, hold Sail right until Patience leaves the ledge. With that thumb still
  down, tap Open sluice, which is enabled, while the line offers "Meet at 6.5 m".
- Right answer: she meets the basin at 6.5 m. This is SPEC.md's midair sluice, and README.md says
  that each key has a button too. It works with Right held and Space pressed, or if the first thumb
  is lifted beforehand.
- What it did: the tap was ignored, with no message, and she was wrecked by a drop of 12 m. So was a
  tap on Hold fall. Both failed at 390 by 844 and at 844 by 390. On the first, so did a tap on the
  valve wheel, and one on Open sluice where the thumbs overlapped for only an instant.

**8. A ship that finishes can be drawn inside rock.**

- Input: in the office, drag rock from (7, 0) to (10, 3), put a ship at (1, 0), and drag the harbor
  from (3, 0) to (14, 0). In a trial, press two Rights.
- Right answer: Patience is shown berthed in open water, left of the rock. She finished in column 3,
  and README.md says "Nothing is ever inside rock or a bridge."
- What it did: she was left drawn in the middle of the rock, between columns 8 and 9. Only the picture
  is wrong: the trial was Checked, with two moves.

**9. Up doesn't hold a fall on a sheet with one ship and no basin.**

- Input: a sheet of your own, with rock from (1, 0) to (2, 11), a ship at (2, 12) and the harbor at
  (1, 12). Press Right, and then Up during the fall's first meter.
- Right answer: the fall is held at 11 m, as it is by F. README.md says of ↑ and ↓, "In midair, this
  also holds the fall".
- What it did: she fell 12 m and was wrecked. Little is lost, since no sluice could have saved her.

### For the owner to decide

I saw each of these. An owner could have wanted them, but they could hurt a player.

- **A glance at a demonstration replaces your game.** On sheet 4, start the demonstration in a second
  tab, go back to the first, and play on. Look at the second for a moment, and close it. A reload of
  the first gives the engineer's position, and your later moves can't be undone back to. README.md
  counts the engineer's moves as play. Should a demonstration carry on by itself after being hidden?
- **With a Russian keyboard layout, F, Z and R do nothing,** though the arrows still sail off the
  ledge. The buttons and Ctrl+Z are the way out. Should those keys go by their place on the keyboard?
- **A pinch on the office's grid draws.** On a phone, a cell is about 21 by 11 pixels. Spreading two
  fingers didn't zoom, but drew and saved eight cells of rock. Undo is offered until a reload.
- **Keys in the Link field steer the ship.** After Copy link, click the link, as you would to copy it
  by hand. Left and Right sail, R restarts, and those moves are saved.
- **There's no redo, and Z repeats.** Holding it unwound a whole game of seven moves. Nothing brings
  them back.
- **A title that's refused can leave stray letters.** After 27 characters, compose 中国人民 from
  "zhongguorenmin". It's refused as too long, but the title is saved ending in "zho".
