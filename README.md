# Where the Water Went

A logic puzzle for a hot afternoon. The taps have slowed to a dribble, and you have a map of the
mains: the towers' supplies, the houses' demands, the pipes' capacities and a few meter readings.
Work out what every pipe carries, and which hydrants someone has opened.

- **Write on a pipe** by picking it and then a direction and amount, or by dragging its tag the way
  the water runs. Digits and arrow keys work too.
- **Pencil in what a pipe might carry,** such as 8 to 9 west, with the pad's bottom row or the P
  key.
- **Pick a hydrant** to mark it open, and again to mark it shut. Only the open ones need a mark.
- **Draw a ring** round any junctions, or pick them one by one, to total what crosses their
  boundary.
- **Ask for a hint.** It circles a boundary and asks a question, and explains only if you ask again.

There are twelve streets that get harder, and then numbered streets in three sizes, which you can
share by their address. Your sheets are kept in the browser.

The page is written in Stet, whose pages are experimental. It has only been tried in Chromium.

    stet run --watch                  # serves the page, and needs Node 22.15 or later
    stet prove --thorough
    stet test --thorough --scripts    # needs Chromium

## The rules

1. At every junction, the whole units arriving equal those leaving or used.
2. Water never flows around a closed loop.
3. No pipe carries more than its capacity, meters are right, and each open hydrant draws the
   street's fixed amount.
4. A hint declares a hydrant open only when a boundary's balance can't be met otherwise.

A sheet may break the first two while you work, and the map shows where. Where the brief is silent,
the page does this:

- A meter gives a direction as well as an amount. A pipe that carries nothing has to be written as
  0.
- Innocent hydrants needn't be marked. A street is solved as soon as every pipe is written and the
  sheet keeps rules 1 to 3 with its unmarked hydrants taken as shut, and they then show as shut. One
  Undo takes back that move, and they're unmarked again.
- Until the street is solved, an unmarked hydrant is undecided for a junction's tick, the tally and
  the hints.
- Once every pipe is written, the page says "Now mark the open hydrants." if any hydrant is
  unmarked, but gives the count instead while a junction is over or short.
- A hint may rest on the clues and on whatever you've written correctly, even if that was a guess.
- A hint points out a wrong pipe first, by comparing it with the answer, then a wrong range, and
  then a wrong mark. Only after those does it go on to anything new.
- A click or a tap on the map acts on the piece that it landed on, and on no other, in any window
  and however far it's scrolled. It never changes what a pipe carries. It takes effect when it's let
  go, and is a drag only if the pointer itself has moved 8 pixels.
- A drag from a tag writes on its pipe, unless it goes round a building and so becomes a ring.
- Two fingers on the map never change the sheet. A second finger anywhere on the screen gives up the
  press, even a pull or a ring that's under way, and nothing on the map is written, marked, picked
  or circled until all fingers have lifted. The map doesn't zoom.
- Digits and arrows write on the highlighted pipe, or else on the one that has the focus. The
  highlight goes when the focus moves to a junction or a hydrant. A hint highlights a wrong pipe
  or range.
- Leaving the page and coming back doesn't change which pipe the keys go to. Nor does a move in
  another tab, unless it solves the street.
- A solved street takes no more writing until you undo or start over, and stays ticked in the list.
  A saved sheet that's solved but has no tick gets one when it's opened.
- Start over doesn't ask first, since Undo brings the sheet back. Undo is gone after a reload, a
  visit to another street, or a change to this one in another tab.
- In a short window, such as 800 by 600 or a phone on its side, the notes stand beside the map. In
  an upright one they stand under it. In both they scroll by themselves. The whole map and its tools
  stay in view, and so does the pad, hint, tally or report that was last called up. Only a note
  that's too long for the room needs a scroll, and then its top shows. The pad always shows whole.
  What's under the latest note, such as a long hint's tally, may need a scroll too.
- The smallest windows in which that's promised are 375 by 667 upright, and 640 by 360 on a phone's
  side. Heatwave Hill has an upright phone's whole width, but a squarer map, or any map in a squarer
  window, may be narrower to leave the notes their room.
- Two tabs on one street share its sheet, and a change in one clears the other's Undo. A tab that
  was asleep catches up at its next move.
- Sheets are kept in the browser's ordinary storage. A browser that's killed can lose a minute of
  moves, and of two tabs that save within a few milliseconds, one can lose its move.
- A saved sheet that's damaged is passed over, and the other streets keep theirs. If only its
  ranges are damaged, it opens without them.

### Ranges

- A blank pipe can have one pencilled range within its capacity. Both ends are included, and may be
  equal. The whole capacity is the same as no range, so pencilling it rubs out what was there.
- A pencilled pipe is still blank. Pencilling never writes on a pipe, marks a hydrant or solves a
  street.
- Any amount can still be written, which covers the range until it's erased. A covered range counts
  for nothing, and can't be changed or rubbed out.
- On the pad, one press pencils just a direction, which is from 1 up to the capacity. After "Range",
  the next two amounts are a range's ends, in either order, and then the pad writes again. Picking
  anything on the map, asking for a hint or making another move gives up a range that's half made.
  A move in another tab doesn't.
- P does what "Range" does. An arrow then says which way the digits go, the same arrow twice pencils
  just that direction, and Backspace rubs out. With no arrow, digits go the way that the pipe's
  range does, or else east or south.
- Each change to a range is one step of Undo, and Start over clears them all. They're saved with the
  sheet, and shared between tabs.
- A range that excludes 0 is one-way. It counts as water running that way, so a loop of written
  water and one-way ranges is lit.
- A blank pipe's *possible amounts* are those in its range, or else its capacity, that wouldn't
  close a loop with the written water and one-way ranges. Each pipe is taken by itself.
- Where ranges narrow the least or the most that a boundary's blank pipes could bring in all, the
  tally gives both, unless one of those pipes has no possible amount. Its other figures, and its
  warnings of a loop, take no account of ranges.
- The tally says "This boundary can't balance." exactly when no choice of those pipes' possible
  amounts, and of open or shut for its unmarked hydrants, balances it, even on a sheet with no
  ranges. It never looks at the answer. Where nothing is left to settle, it only says that a pipe or
  a mark is wrong.
- After a wrong pipe, a hint points out a range that excludes its pipe's true amount, and taking it
  rubs out just that range. Any other hint is the one that the sheet would get with no ranges, and
  taking it keeps them all.

### Wrong marks

- A hint calls a mark wrong only if it is, and an unmarked hydrant is never wrong.
- A hydrant that's wrongly marked open can always be pointed out.
- To say that a hydrant can't be shut is to declare it open, so rule 4 applies. One that's wrongly
  marked shut can be pointed out just when some boundary, of any size, can't balance that way. The
  hint then circles such a boundary and gives its figures, naming the marks that they leave out.
  Until then the mark is passed over, and no hint rests on it.
- Of the marks that it can point out, a hint takes the first by row, and then by column. It names
  the hydrant, and highlights it for as long as the hint is on show.
- "Unmark it" unmarks that one hydrant, and keeps every pipe, range and other mark. It's one step of
  Undo, is saved like any other move, and can solve the street.
- The tally and the junctions' ticks count the marks as they stand, right or wrong.

## Known limits

- A drag straight across a tag writes 0.
- P on a written pipe swallows the next Backspace, or the next two amounts.
- A held H or digit counts again.
- A narrow phone can't drag every amount, though the pad can write it.
- A save that's cut short opens every street fresh.
- A half-done numbered street isn't in Streets, so keep its address.

## What's proved

These hold for streets of any size, whatever mistakes are on the sheet. `is_solution` in
site/src/rules/balance.stet states rules 1 to 3, and the proofs take it as their definition.

**The street and the sheet**

- A sheet counts as solved exactly when, with its unmarked hydrants taken as shut, it's complete and
  keeps rules 1 to 3. That's exactly when every pipe is right and the hydrants marked open are just
  the open ones.
- The sheet that's shown is the player's own until it's solved, and then it's the solution. It never
  has a hydrant open that the player's doesn't, and never overrules a mark.
- Every street that can be played has exactly one solution.
- A fresh sheet shows the meters, and gives away no other pipe and no hydrant.
- Writing on a pipe changes just that pipe, and is refused exactly when it would exceed the capacity
  or change a meter. Picking a hydrant changes just its mark, and only a hydrant can be marked.
- Pencilling changes just that pipe's range, and so writes nothing, marks nothing and solves
  nothing. It's refused exactly when the pipe is written or metered, or the range exceeds its
  capacity.

**The figures**

- A junction is judged exactly when its pipes are written and its hydrant is marked. Its tick,
  "over" or "short" is then right, and so is the amount.
- A loop is found whenever the written water and the one-way ranges have one, and what's found
  really is one. That search always ends, and never panics.
- Each of a tally's "Piped in", "Towers", "Piped out", "Houses" and "Open hydrants" is right. So are
  its net balance, and its counts of blank pipes and unmarked hydrants.
- A tally's room in and out is the whole capacity of the blank pipes that cross, except in a
  direction that would close a loop with the written water.
- A tally's least and most are just the least and the most that any choice of possible amounts
  brings in. They're given exactly when there's such a choice and the ranges change one of them.
- A boundary is found unable to balance exactly when no choice of possible amounts and of marks
  balances it. That never happens, and no loop is found, while all that's written, marked and
  pencilled is right.

**Hints about mistakes**

- A hint calls a pipe, a range or a mark wrong only if it is. It never calls an unmarked hydrant or
  a covered range wrong.
- If a pipe is wrong, the hint points one out. Otherwise, if a range that's showing excludes its
  pipe's true amount, the hint points one out.
- Otherwise it points out the first wrong mark, passing over only a wrongly shut hydrant for which
  it finds no boundary. That it finds one whenever there is one is only tested.
- A hint says that a hydrant can't be shut only with a boundary round it that can't balance that
  way, as rule 4 asks.
- "Erase it", "Rub it out" and "Unmark it" each take away just the mistake that was named, and keep
  every other pipe, range and mark.

**Hints that circle a boundary**

These take as given whatever the player has written or marked correctly, even by a guess, and leave
out their wrong marks.

- Every hint that writes a pipe, or marks a hydrant open or shut, has a boundary. The totals that it
  argues from are that boundary's, and its conclusion follows from them.
- That boundary can't balance any other way, however the blanks are filled in within the capacities
  and the rule against loops, even if the rest of the street needn't balance. For a hydrant that the
  hint opens, that's rule 4.
- "Write it in" writes just the hint's conclusion, which agrees with the solution. It fills only
  blank pipes, changes only marks inside the boundary, and keeps every range.

**Any hint**

- Taking it always changes the sheet. That there's always a hint to take is only tested.
- Unless it calls a range wrong, it's the hint that the sheet would get with no ranges.

**Saving**

- Every control that saves a sheet first asks for the latest save. That it gets it and makes its
  move on it, so that another tab's work is kept, is only tested.

**Where the proofs stop.** Apart from the one about saving, they're about the functions in
site/src/rules. They don't cover what the page passes to those functions, which pipe a key or a tap
goes to, or what the page draws and says. Apart from the search for loops, they don't rule out a
panic or a hang. That a sheet or a group is the right size for its street, and that a meter is
within its pipe's capacity, are checked at run time.

## What's only tested

- That the twelve streets can be played, and that a number always yields a street. The twelve, and a
  sample of the smallest numbered ones, are also solved by a separate search that tries everything.
- That there's always a hint until the street is solved, so that taking hints finishes it.
- That a wrongly shut hydrant's boundary is found whenever any group would do. That's compared with
  trying every group, on the six smallest streets part done and the other six fresh.
- That the page's sheet and ranges keep to the capacities and meters, that a hint on show is the one
  for that sheet, with its own boundary circled, that the tally counts the hydrants as they're
  marked, that only a mistake lights a loop or leaves a boundary unable to balance, and that the
  street is solved just when the pipes and open hydrants on the map are right, and just when every
  junction is ticked and no loop is lit. These are checked after every event of every page test.
- A tally's two subtotals, "Arrives" and "Goes", and that it leaves out "This boundary can't
  balance." where nothing is left to settle.
- The order in which a hydrant's marks turn.
- That the board and the latest note are in view in 800 by 600, 844 by 390, 640 by 360 and 375 by
  667. That's measured on the twelve streets and a numbered one of each size, and on three streets
  in five larger upright windows. The wordiest hint and tally that a search found fit whole in the
  first two sizes.
- That a click or a tap acts on just its piece, for every piece of one street in three windows, and
  that two fingers change nothing, for pairs of places on the map and off it.
- That the keys do the same whether or not the page is left between them. The tests don't really
  switch tabs, but send the events that Chromium does.
- That every range on Heatwave Hill can be read and covers nothing else, at four sizes of window.
- That the pad and the keys pencil when they should, and don't write then.
- All that the page draws and says, including the sentences that a hint's conclusion and totals are
  put into, as well as a hydrant's highlight, the gestures, the keys, Undo and saving. How the
  spray looks was only checked in still pictures.

## The code

| In site/src | What it has |
|-|-|
| rules/ | Streets, sheets, ranges, ledgers and hints, with their claims. It has no vars or views. |
| rules/proofs/ | The lemmas about ledgers, what ranges leave possible, and the search for loops |
| town/ | The twelve streets, and the builder of numbered ones |
| game.stet, notebook.stet, keyboard.stet | The state, what's saved, and the keys |
| app.stet, board.stet, map/, panel/, dialogs/ | The views, with their gestures and wording |

The page uses Stet's look, icons, dialog, tooltips, shortcuts and extra/undo. It leaves out
extra/zoomable, because dragging on the map already draws a ring or pulls a pipe, and
extra/data_table, because a tally is two fixed sums with no rows to sort or filter. It also leaves
out widgets/range_slider, whose thumbs would give "8 west" as -8, lie across a pipe that runs down
the map, and have 19 stops to hit on a phone.
