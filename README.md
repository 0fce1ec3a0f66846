# Where the Water Went

A logic puzzle for a hot afternoon. The taps have slowed to a dribble, and you have a map of the
mains: the towers' supplies, the houses' demands, the pipes' capacities and a few meter readings.
Work out what every pipe carries, and which hydrants someone has opened.

- **Write on a pipe** by picking it and then a direction and amount, or by dragging its tag the way
  the water runs. Digits and arrow keys work too.
- **Pick a hydrant** to mark it open, and again to mark it shut.
- **Draw a ring** round any junctions, or pick them one by one, to total what crosses their boundary.
- **Ask for a hint.** It circles a boundary and asks a question, and explains only if you ask again.

There are twelve streets that get harder, and then numbered streets in three sizes, which you can
share by their address. Your sheets are kept in the browser.

The page is written in Stet, whose pages are experimental. It has only been tried in Chromium.

    stet run --watch                  # serves the page, and needs Node 22.15 or later
    stet prove --thorough
    stet test --thorough --scripts    # needs Chromium

## The rules

1. At every junction, the whole units arriving equal those leaving or used.
2. Water never flows around a closed loop.
3. No pipe carries more than its capacity, meters are right, and each open hydrant draws the
   street's fixed amount.
4. A hint declares a hydrant open only when a boundary's balance can't be met otherwise.

A sheet may break the first two while you work, and the map shows where. Where the brief is silent,
the page does this:

- A meter gives a direction as well as an amount. A pipe that carries nothing has to be written as 0,
  and a hydrant that isn't open has to be marked shut.
- A hint reasons from the clues and from what you've written correctly, even if that was a guess.
- A hint points out a wrong pipe first, by comparing it with the answer. It never does that for a
  hydrant, since that would break rule 4. A wrong mark is passed over until a boundary settles it.
- A solved street takes no more writing until you undo or start over, and stays ticked in the list.
- Two tabs on one street share its sheet, and a change in one clears the other's Undo.

## What's proved

These hold for every street and sheet, in any call that returns. `is_solution` in
site/src/rules/balance.stet states rules 1 to 3, and the proofs take it as their definition.

- A sheet counts as solved exactly when it's complete and keeps rules 1 to 3.
- Every street that can be played has exactly one solution.
- A hint's conclusion agrees with that solution, whatever mistakes are on the sheet. A pipe that it
  calls wrong is wrong.
- A hint opens a hydrant only inside a boundary whose totals can't balance with it shut, whatever
  the blank pipes carry within their capacities and the rule against loops.
- A boundary's net balance, and its counts of blank pipes and unmarked hydrants, are right. The room
  that it allows a blank pipe never rules out a way of solving the sheet.
- Writing on a pipe never exceeds its capacity or changes a meter, and only a hydrant can be marked.

That a loop shown on the map really is one is checked on every call.

## What's only tested

- That the twelve streets can be played, and that a number always yields a street. The twelve, and
  a sample of the smallest numbered ones, are also solved by a separate search that tries everything.
- That there's always a hint, and that taking hints finishes the street.
- That a loop is always noticed, and each junction's "over", "short" or tick.
- The separate lines of a tally, such as "Piped in" and "Houses".
- All that the page draws and says, including a hint's wording and writing it in, as well as the
  gestures, the keys, Undo and saving. How the spray looks was only checked in still pictures.

## The code

| In site/src | What it has |
|-|-|
| rules/ | Streets, sheets, ledgers and hints, with their claims. It has no vars or views. |
| town/ | The twelve streets, and the builder of numbered ones |
| game.stet, notebook.stet, keyboard.stet | The state, what's saved, and the keys |
| app.stet, board.stet, map/, panel/, dialogs/ | The views, with their gestures and wording |

The page uses Stet's look, icons, dialog, tooltips, shortcuts and extra/undo. It leaves out
extra/zoomable, because dragging on the map already draws a ring or pulls a pipe, and
extra/data_table, because a tally is two fixed sums with no rows to sort or filter.
