# Reviews

## 2027-01-08, of cd2c8ec

Two small bugs, both in the page. No hint or tally that was checked gave a wrong answer.

### Bugs

**1. Coming back from another tab moves a hint's highlight, and the next key changes another pipe.**

On a fresh Meter Row, click A1–B1 and press 3, which is wrong. Click B1–C1 and press 5, which is
right. Press H, and the hint names and highlights A1–B1. Switch to another browser tab and back, and
press Backspace.

- Right: A1–B1 is erased, as it is if you stay in the tab. README.md says that a hint highlights a
  wrong pipe and that keys go to the highlighted pipe, and the player has picked nothing since.
- Seen: the hint still says "The street can't be solved with A1–B1 as 3 east.", but the highlight and
  the pad are on B1–C1. Backspace erases the right pipe and leaves the wrong one.

It loses a half-made range too. On a fresh Meter Row, click A1–B1 and pencil west, click B1–C1, and
press 5, H, P, → and 6. The pad says "From 6 east to what?" Switch tabs and back, with or without a
move in the other tab, and press 4.

- Right: A1–B1 is pencilled 4 to 6 east, as it is if you stay. README.md lists what gives up a
  half-made range, and says that a move in another tab doesn't.
- Seen: the range is given up, and B1–C1's 5 east is overwritten with 4 east and saved.

**2. On the smallest phone on its side, a wrong-pipe hint is cut off before it names the pipe.**

At 568 by 320 with a touch screen, on a fresh Meter Row, write A1–B1 3 east and press Hint.

- Right: the hint is in view. README.md promises that for the note last called up on "a phone on
  its side", and the pad is already tested at this size.
- Seen: only "The street can't be" can be read, and 28 of the 44 pixels of "Erase it" are below the
  window, until the notes are scrolled. A wrong-range hint overflows as far. Both fit at 640 by 360
  and at ten larger or wider sizes.

### For the owner to decide

README.md or a test allows each of these, and each was seen.

- **A wrongly shut hydrant can go unmentioned for a long time,** because of rule 4. On Lemonade
  Market, C3 marked shut is passed over for 16 hints. That's so even while the tally objects: also
  pencil B3–C3 2 to 2 east, C3–D3 1 to 1 east and C3–C4 5 to 5 north, which are right, and circle C3.
  The tally says "This boundary can't balance.", and the hint talks about E1. Should a hint say that
  some mark is wrong, without naming it?
- **Start over can't always be undone.** It doesn't ask, and after a reload, or a move on that
  street in another tab, the sheet is gone for good.
- **A move can be lost with no warning.** One made a second before the browser was killed was gone.
  Of two tabs that moved in the same millisecond, on different streets, one lost its move in 15 of
  15 tries.
- **Damage outside any one sheet blanks them all.** A save that's cut short, or has a number in its
  list of solved streets, opens as fresh with no message. The old text is kept under another key.
- **A half-done numbered street isn't in Streets.** Once you've written on another, only its address
  or the browser's history leads back to it.
- **A slip across a tag writes the pipe dry.** A drag of 12 pixels at right angles to a pipe that
  said 7 east made it 0. Undo brings it back.
- **P on a written pipe swallows what comes next.** The pad says "Erase it to use the pencil.", but
  the next Backspace doesn't erase, or else the next two amounts do nothing.

### What was tried

- All 299,997 numbered streets were built outside the browser. Each answer balances within its
  capacities and meters, and the slowest took 82 ms, or half a second to open in Chromium. A separate
  solver found just that answer for 900 of them. Hints were followed on every twentieth, from random
  marks and right guesses, and always finished it.
- About 2,900 random moves on the built page in Chromium, by mouse, touch and keys, were compared with
  a separate model of the sheet, Undo, reloads, loops, rings, tallies and hints. They all agreed. In an
  earlier run, a tap just after a fast swipe was often dropped, but Chromium does that on a bare page.
- The ticket's first three cases, double clicks, odd addresses, Back, and keys in a dialog.
- Two tabs, a frozen tab, and storage that's full or blocked, where the page does warn.
- The wordiest hints that a search of 1,500 streets found. They fit 800 by 600 and 844 by 390.

Not tried: another browser, a real phone or a screen reader.

## 2027-01-08, a second look, of 27013d0

This looked where the review above didn't, which is mostly at windows that scroll. It found two more
bugs, both in the page. The code hasn't changed, so the two above are still open.

### Bugs

**1. In a narrow window that's scrolled to the end, clicking a pipe can overwrite it.**

At 800 by 900 with a mouse, on a fresh Meter Row, click A2–B2 and press 2, which is right, and then
Escape. Scroll to the end of the page, and click B2 to circle it. Now click A2–B2, and let the mouse
slip one pixel while its button is down.

- Right: A2–B2 is picked, and still says 2 east, as it does if the page is scrolled only a little.
  README.md says that a pipe is written by the pad, the keys or a drag, and a test says that a tap
  that wobbles doesn't write its pipe dry.
- Seen: the map jumps 50 pixels, and A2–B2 is written dry and saved. Undo brings it back, until a
  reload. The same steps on Ledger Square, with C2–C3 and C3, turn 2 south into 3 south, which is
  easy to miss. A mouse that's held perfectly still does no harm.

Such a click on a hydrant or a junction can lose the circle. On a fresh Meter Row, click B2, click
A2–B2 and press 2. Scroll to the end, and click hydrant A2 with the same slip.

- Right: A2 is marked open, and B2 is still circled.
- Seen: A2 is still unmarked, and the circle is gone.

With the page scrolled to the end before each, 44 of 149 random clicks with that slip went wrong at
720 by 800 and 890 by 900. None of 180 did at 1280 by 800 and 1366 by 657.

**2. On a touch screen that's scrolled to the end, a tap can pick a pipe that wasn't touched, or
fail to pick the one that was.**

At 768 by 1024 with a touch screen, on a fresh Ledger Square, swipe to the end of the page and tap
junction C3. The finger needn't move.

- Right: C3 is circled, and no pipe is picked, as it is if the page is scrolled only a little.
- Seen: C3 is circled, but C2–C3 is also highlighted, with its pad open above the tally.

Start again, swipe to the end, tap junction A3, and then tap pipe C2–C3.

- Right: C2–C3 is highlighted, and its pad opens.
- Seen: no pipe is picked until it's tapped a second time.

With the page scrolled to the end before each, 23 of 90 random taps went wrong at this size, 8 of 39
at 390 by 844, and 5 of 90 at 1024 by 768.

### For the owner to decide

Each of these was seen, and README.md doesn't clearly rule it out.

- **In an upright window, the pad or a hint can open wholly out of sight.** On Ledger Square, press
  Hint and then pick a pipe. None of the pad shows at 375 by 667 or 768 by 1024, and at 700 by 720
  none of the hint's words do. README.md promises them only in short windows. Having to scroll is
  also what leads a player into both bugs.
- **A pinch on the map doesn't zoom, and can overwrite a pipe.** On Heatwave Hill at 390 by 844, a
  pinch whose first finger landed on B2–B3 turned 7 north into 3 south. Undo is the only way back.
- **A narrow phone can't drag every amount.** At 360 wide, Ledger Square's A2–B2 reaches only 8 west
  at the screen's edge, and its answer is 9 west. The pad can write it.
- **A held key counts again.** Holding H goes on to the explanation, though README.md says that a
  hint explains only if you ask again. Holding a digit turns its pipe round.

### What was tried

All of it was on the built page in Chromium. What isn't named above worked.

- Where the hint, the pad and the tally land at 18 sizes of window, and about 550 random clicks and
  taps on a scrolled page at seven.
- Rings and pulls that leave the map, Escape or the other button during a pull, a long press, and a
  pull after Select All.
- Keys after the focused button is disabled or removed, a capital H, and the number pad.
- Dark mode, forced colors, both dialogs on the smallest phone, and the names in the accessibility
  tree.
- A save of 5,000 streets, where a move took about 60 ms, and storage that fills and then has room
  again, which lost nothing.
- The drawn boundary after each of 3,000 random changes to a circle, which held just its junctions.
- The ticket's last three cases, and a game by hints alone from Tap Lane to the second boulevard.

Not tried: another browser, a real phone or a screen reader. Touch was Chromium's emulation.
