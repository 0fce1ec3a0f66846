# Where the Water Went

This is a logic puzzle that you play in a browser. It's a hot afternoon, and the taps have slowed to
a dribble because someone has opened the hydrants. You have a map of the water mains, which shows
what the towers supply, what the houses use, what the pipes can hold and a few meter readings. Work
out what every pipe carries, and you'll find where the water went.

There are twelve streets that get harder, and then numbered streets in three sizes, which you can
share by their address. Each has one answer, and none needs a guess.

## Solve your first street

You need Stet, and Node 22.15 or later. Start the page from this folder:

    stet run --watch

Open <http://127.0.0.1:8080/?street=tap-lane>. Columns have letters and rows have numbers, so the
tower is at A1. A pipe's tag, such as ≤9, is the most that it can carry.

           A                B                C
    1   tower 8 --≤9--- house 1 --≤5--- house 1
                           |
                           ≤6
                           |
    2   house 1 --≤3--- house 1 --≤2--- house 1
                      and hydrant

To write on a pipe, click its tag. That opens a pad, with a row of amounts for each direction.

1. The tower's 8 units have only one way to go, so write **8 east** on A1–B1.
2. The house at C1 uses 1 and has one pipe, so write **1 east** on B1–C1.
3. B1 gets 8, uses 1 and passes on 1, so write **6 south** on B1–B2.
4. The house at A2 uses 1, so write **1 west** on A2–B2.
5. So does the one at C2, so write **1 east** on B2–C2. The page says "Now mark the open hydrants."
6. Click the house at B2 to circle it. A tally opens, and says "3 over", since 6 units arrive and
   only 3 are accounted for. That's just what a hydrant draws here.
7. Click the hydrant beside B2 to mark it open.

The street erupts in spray, and the report says "The hydrant at B2 was open, and took 3 of the
street's 8 units." If you're stuck on a later street, press Hint. "How to play" lists the keys.

## What's proved, and what's only tested

    stet prove --thorough
    stet test --thorough --scripts    # needs Chromium

The proofs are about the functions in site/src/rules. They hold for a street of any size, whatever
mistakes are on the sheet. Their definition of a solution is `is_solution`, which states
[rules 1 to 3](#the-rules), and `balance_is_as_briefed` holds its sums to the words of rule 1.

**The sheet.** It's proved that every playable street has exactly one solution, and that a sheet
counts as solved exactly when its pipes and open hydrants match that. A fresh sheet gives away only
the meters, and the sheet that's shown is the player's own until it's solved. Writing, marking and
pencilling each change just their own piece, and are refused exactly where a capacity, a meter, a
missing hydrant or a written pipe forbids them.

**The figures.** It's proved that a junction is judged exactly when its pipes are written and its
hydrant is marked, and that its tick, "over" or "short" is then right. A loop is found exactly when
there is one. A tally's five lines, balance, counts, room, least and most are exact, and so is its
finding that a boundary can't balance. Work with no mistakes never gets that finding or a loop
(`right_work_raises_no_alarm`).

**Hints.** It's proved that a hint calls a pipe, a range or a mark wrong only if it is, and takes
mistakes in the order given below. It passes over only a wrongly shut hydrant for which it finds no
boundary. A hint that writes or marks anything argues from a boundary's true totals, given what the
player has right, and that boundary can't balance any other way. So hints keep rule 4, even in
saying that a hydrant can't be shut (`a_shut_mark_needs_a_boundary`). Taking a hint always changes
the sheet, and only removes the mistake that it named or writes its conclusion, which agrees with
the solution (`taking_a_hint_helps`). Unless it calls a range wrong, no hint depends on the ranges
(`ranges_change_no_other_hint`).

**Saving.** The one proof about the page itself is that every control asks for the latest save
before it saves a sheet. That another tab's work is then kept is only tested.

The proofs don't cover what the page passes to those functions, or how it words their answers. Apart
from the search for loops, they don't rule out a panic or a hang. That a sheet or a group is the
right size for its street, and that a meter is within its capacity, are checked at run time.

**Everything else is only tested.** In the puzzle, that means that the twelve streets can be played,
that a number always yields a street, and that there's always a hint until a street is solved. A
search that tries everything also solves the twelve, and a sample of the smallest numbered ones.
Another tries every group, on the six smallest streets part done and the other six fresh, to check
that a wrongly shut hydrant's boundary is found whenever there is one. A tally's two subtotals, and
the order in which a hydrant's marks turn, are only tested too.

So is all that the page draws and says, with its gestures, keys, Undo and saving. After every event
of a page test, the `tested claim` lines in site/src/state check that the sheet, the hint, the tally
and the ticks agree. The layout is measured on the twelve streets and three numbered ones at 800 by
600, 844 by 390, 640 by 360 and 375 by 667, and on a few streets in other windows. Touch and a
switch of tabs are imitated, and the spray was only seen in still pictures.

Stet's pages are experimental, and this one has only been tried in Chromium. For the sake of older
browsers, site/src/styles.tests holds the style sheets to a list of the CSS that they may use, and
test/older_browser.mjs checks in eight windows that nothing moves without style queries.

## The rules

1. At every junction, the whole units arriving equal those leaving or used.
2. Water never flows around a closed loop.
3. No pipe carries more than its capacity, meters are right, and each open hydrant draws the
   street's fixed amount.
4. A hint declares a hydrant open only when a boundary's balance can't be met otherwise.

### Writing and solving

A sheet may break the first two rules while you work, and the map shows where. A meter gives a
direction as well as an amount, and a pipe that carries nothing has to be written as 0. Picking a
hydrant marks it open, then shut, and then unmarked again.

Only the open hydrants need a mark. A street is solved as soon as every pipe is written and the
sheet keeps rules 1 to 3 with its unmarked hydrants taken as shut, and they then show as shut. Until
then, an unmarked hydrant is undecided for the ticks, the tally and the hints. If every pipe is
written and a hydrant is unmarked, the page says "Now mark the open hydrants.", but it gives the
count of balanced junctions instead while any is over or short.

A solved street takes no more writing until you undo or start over, and it stays ticked in Streets.

### Ranges

A blank pipe can have one pencilled range within its capacity, such as 8 to 9 west. Both ends are
included, and may be equal. The whole capacity is the same as no range, so pencilling it rubs out
what was there. A pencilled pipe is still blank, and pencilling never writes, marks or solves
anything. Writing any amount covers the range until it's erased, and a covered range counts for
nothing and can't be changed or rubbed out.

A range that excludes 0 is *one-way*. It counts as water running that way, so a loop of written
water and one-way ranges is lit.

On the pad, one press pencils just a direction, which is from 1 up to the capacity. After "Range" or
P, the next two amounts are a range's ends, in either order, and then amounts write again. After P,
an arrow says which way the digits go, the same arrow twice pencils just that direction, and
Backspace rubs out. With no arrow, digits go the way that the pipe's range does, or else east or
south. Picking anything on the map, asking for a hint or making another move gives up a range that's
half made.

### The tally

Draw a ring round any junctions, or pick them one by one, and the tally totals what crosses their
boundary. Like the junctions' ticks, it counts the marks as they stand, right or wrong, and it never
looks at the answer.

A blank pipe's *possible amounts* are those in its range, or else its capacity, that wouldn't close
a loop with the written water and one-way ranges. Each pipe is taken by itself. Where ranges narrow
the least or the most that the boundary's blank pipes could bring in all, the tally gives both,
unless one of those pipes has no possible amount. Its other figures and its warnings of a loop
ignore ranges.

With or without ranges, it says "This boundary can't balance." exactly when no choice of possible
amounts, and of open or shut for its unmarked hydrants, balances it. But where nothing is left to
settle, it only says that a pipe or a mark is wrong.

### Hints

A hint gives the first of these that applies:

1. It highlights a wrong pipe, which it finds by comparing it with the answer.
2. It highlights a range that's showing and excludes its pipe's true amount.
3. It names the first wrong mark that it can point out, by row and then by column, and highlights
   that hydrant for as long as the hint is on show.
4. It circles a boundary and asks a question, and explains only if you ask again. It may rest on the
   clues and on whatever you have right, even if that was a guess.

An unmarked hydrant is never wrong, and one that's wrongly marked open can always be pointed out. To
say that a hydrant can't be shut is to declare it open, so rule 4 applies. One that's wrongly shut
is pointed out just when some boundary, of any size, can't balance that way. The hint then circles
such a boundary and gives its figures, naming the marks that they leave out. Until then the mark is
passed over, and no hint rests on it.

Taking a hint about a mistake removes just that mistake, and unmarking a hydrant can solve the
street. Any hint that isn't about a range is the one that the sheet would get with no ranges, and
taking it keeps them all.

### Mouse, touch and keys

A click or a tap on the map acts on just the piece that it landed on, in any window and however far
it's scrolled, and never changes what a pipe carries. It takes effect when it's let go, and is a
drag only if the pointer itself has moved 8 pixels. Dragging a tag the way the water runs writes on
its pipe, unless the drag goes round a building and so becomes a ring.

A second finger anywhere on the screen gives up the press, even a drag that's under way, and nothing
on the map is written, marked, picked or circled until all fingers have lifted. The map doesn't
zoom.

Digits and arrows write on the highlighted pipe, or else on the one that has the focus. The
highlight goes when the focus moves to a junction or a hydrant. Leaving the page and coming back
doesn't change which pipe the keys go to.

### Undo, saves and other tabs

Each move is one step of Undo, including a change to a range and a hint that's taken. Undoing the
winning move also unmarks the hydrants that it showed as shut. Start over clears the sheet and its
ranges without asking, since Undo brings them back. But Undo is gone after a reload, a visit to
another street, or a change to this street in another tab.

Every move is saved in the browser's ordinary storage, and two tabs on one street share its sheet
and ranges. A tab that was asleep catches up at its next move. A move in another tab puts away this
one's circle and hint, but keeps its highlight and half-made range unless it solves the street. A
browser that's killed can lose a minute of moves, and of two tabs that save within a few
milliseconds, one can lose its move.

A damaged sheet is passed over, and the other streets keep theirs. If only its ranges are damaged,
it opens without them. A saved sheet that's solved but has no tick gets one when it's opened.

### Windows

The notes stand beside the map in a short window, such as 800 by 600 or a phone on its side, and
under it in an upright one. In both they scroll by themselves, while the whole map and its tools
stay in view. So does the pad, hint, tally or report that was last called up. The pad always shows
whole, and any other note that's too long for the room shows its top. What's under the latest note
may need a scroll.

That's promised down to 375 by 667 upright, and 640 by 360 on a phone's side. Heatwave Hill has an
upright phone's whole width, but a squarer map, or any map in a squarer window, may be narrower to
leave the notes their room.

## Known limits

- A drag straight across a tag writes 0.
- P on a written pipe swallows the next Backspace, or the next two amounts.
- A held H or digit counts again.
- A narrow phone can't drag every amount, though the pad can write it.
- A save that's cut short opens every street fresh.
- A half-done numbered street isn't in Streets, so keep its address.

## The code

| In site/src | What it has |
|-|-|
| rules/ | Streets, sheets, ranges, ledgers and hints, with their claims and the promises named above |
| rules/proofs/ | The lemmas that those need, which promise nothing themselves |
| town/ | The twelve streets, and the builder of numbered ones |
| state/, notebook.stet | The sheet in play, the moves, the highlight, the circle, the hint and the save |
| keyboard.stet, map/focus.stet | What a key does, and which pipe it goes to |
| app.stet, board.stet, map/, panel/, dialogs/ | The views, with their styles, gestures and wording |

site/layouts.css lists the layouts and which windows get each. Each part's style sheet copies the
media queries that it needs from there, and site/src/styles.tests fails if a copy differs.

The page uses Stet's look, icons, dialog, tooltips, shortcuts and extra/undo. It leaves out
extra/zoomable, because dragging on the map already draws a ring or pulls a pipe, and
extra/data_table, because a tally is two fixed sums with no rows to sort or filter. It also leaves
out widgets/range_slider, whose thumbs would give "8 west" as -8, lie across a pipe that runs down
the map, and have 19 stops to hit on a phone.
