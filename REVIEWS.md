# Reviews

## 2027-01-08, of cd2c8ec

Two small bugs, both in the page. No hint or tally that was checked gave a wrong answer.

### Bugs

**1. Coming back from another tab moves a hint's highlight, and the next key changes another pipe.**

On a fresh Meter Row, click A1–B1 and press 3, which is wrong. Click B1–C1 and press 5, which is
right. Press H, and the hint names and highlights A1–B1. Switch to another browser tab and back, and
press Backspace.

- Right: A1–B1 is erased, as it is if you stay in the tab. README.md says that a hint highlights a
  wrong pipe and that keys go to the highlighted pipe, and the player has picked nothing since.
- Seen: the hint still says "The street can't be solved with A1–B1 as 3 east.", but the highlight and
  the pad are on B1–C1. Backspace erases the right pipe and leaves the wrong one.

It loses a half-made range too. On a fresh Meter Row, click A1–B1 and pencil west, click B1–C1, and
press 5, H, P, → and 6. The pad says "From 6 east to what?" Switch tabs and back, with or without a
move in the other tab, and press 4.

- Right: A1–B1 is pencilled 4 to 6 east, as it is if you stay. README.md lists what gives up a
  half-made range, and says that a move in another tab doesn't.
- Seen: the range is given up, and B1–C1's 5 east is overwritten with 4 east and saved.

**2. On the smallest phone on its side, a wrong-pipe hint is cut off before it names the pipe.**

At 568 by 320 with a touch screen, on a fresh Meter Row, write A1–B1 3 east and press Hint.

- Right: the hint is in view. README.md promises that for the note last called up on "a phone on
  its side", and the pad is already tested at this size.
- Seen: only "The street can't be" can be read, and 28 of the 44 pixels of "Erase it" are below the
  window, until the notes are scrolled. A wrong-range hint overflows as far. Both fit at 640 by 360
  and at ten larger or wider sizes.

### For the owner to decide

README.md or a test allows each of these, and each was seen.

- **A wrongly shut hydrant can go unmentioned for a long time,** because of rule 4. On Lemonade
  Market, C3 marked shut is passed over for 16 hints. That's so even while the tally objects: also
  pencil B3–C3 2 to 2 east, C3–D3 1 to 1 east and C3–C4 5 to 5 north, which are right, and circle C3.
  The tally says "This boundary can't balance.", and the hint talks about E1. Should a hint say that
  some mark is wrong, without naming it?
- **Start over can't always be undone.** It doesn't ask, and after a reload, or a move on that
  street in another tab, the sheet is gone for good.
- **A move can be lost with no warning.** One made a second before the browser was killed was gone.
  Of two tabs that moved in the same millisecond, on different streets, one lost its move in 15 of
  15 tries.
- **Damage outside any one sheet blanks them all.** A save that's cut short, or has a number in its
  list of solved streets, opens as fresh with no message. The old text is kept under another key.
- **A half-done numbered street isn't in Streets.** Once you've written on another, only its address
  or the browser's history leads back to it.
- **A slip across a tag writes the pipe dry.** A drag of 12 pixels at right angles to a pipe that
  said 7 east made it 0. Undo brings it back.
- **P on a written pipe swallows what comes next.** The pad says "Erase it to use the pencil.", but
  the next Backspace doesn't erase, or else the next two amounts do nothing.

### What was tried

- All 299,997 numbered streets were built outside the browser. Each answer balances within its
  capacities and meters, and the slowest took 82 ms, or half a second to open in Chromium. A separate
  solver found just that answer for 900 of them. Hints were followed on every twentieth, from random
  marks and right guesses, and always finished it.
- About 2,900 random moves on the built page in Chromium, by mouse, touch and keys, were compared with
  a separate model of the sheet, Undo, reloads, loops, rings, tallies and hints. They all agreed. In an
  earlier run, a tap just after a fast swipe was often dropped, but Chromium does that on a bare page.
- The ticket's first three cases, double clicks, odd addresses, Back, and keys in a dialog.
- Two tabs, a frozen tab, and storage that's full or blocked, where the page does warn.
- The wordiest hints that a search of 1,500 streets found. They fit 800 by 600 and 844 by 390.

Not tried: another browser, a real phone or a screen reader.
