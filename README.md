# Office Migration Waves

A full-screen board for planning how a state's offices move to new software, a quarter at a time.
As you move an office's applications among the waves, it shows which waves overfill the trainers,
how long each temporary converter has to run, when each old contract can end, and which stragglers
keep one alive past a renewal. It searches for a better plan, compares saved plans, and writes a
timetable for each office.

## Running it

    stet build
    tmp/main --sample data    # writes a sample programme in the folder data, and opens it
    tmp/main data             # carries on from there

| Key | What it does |
|-|-|
| Up, Down | Choose a row |
| Left, Right | Move the chosen application to an earlier or a later wave |
| `o` | Bring the office's other applications to that wave too |
| `>` | Slip the rest of the plan by a quarter, from the chosen move's wave on |
| `p` | Pin the chosen move in its quarter, or unpin it |
| `f` | Find a better plan. Esc calls the search off |
| `u`, `r` | Undo, redo |
| `s` | Save the plan under a name |
| `1` to `5`, Tab | Show the board, the contracts, the converters, the saved plans or the timetables |
| Space, `b` | Scroll the panel below a list, down or back |
| Enter, `d` | Open or delete a saved plan, on screen 4 |
| `w` | Write the timetables, on screen 5 |
| `?`, `q` | Explain the keys and the marks, quit |

On the board, `!` marks an overfilled wave and `*` a straggler. To try it, go down to the Police's
case files and press Left: that overfills a wave, but ends a contract two quarters sooner.

`#` marks a *clash*, which is a move in one of its office's blackouts. Like overfilling, it's
allowed and costs nothing. It's also marked at the top of every screen, in the comparison and in
that office's timetable.

`@` marks a pinned move, which Left, Right, `o`, `>` and `f` leave where it is. Pins belong to the
draft, and saved plans have none. If opening a saved plan or editing the programme gives a pinned
move another quarter, it loses its pin, and the screen says how many did.

The plan on the board is saved in the folder's draft.json as you work. Named plans go in plans.json,
and timetables in timetables/. `w` removes nothing there, but warns of any other .txt files, such as
the timetable of an office that has been renamed. Check those before you send the folder out.

**No other program may write draft.json or plans.json while a board is open,** so pause any service
that syncs the folder. Before each write of plans.json, the board reads it again, and refuses if it
has a plan that came from somewhere else. That check misses a change that's made between the read
and the write. draft.json is simply replaced.

## Slipping the plan
When the rollout is paused, choose a move in the first wave that's held up, and press `>` on the
board. Every move in that wave or a later one goes a quarter later, whichever office it belongs to.
The screen says how many slipped, and the total before and after. It's one step for undo.

**Pinned moves don't slip,** and the screen says how many were left behind. Unpin them first if they
should go too.

Trainers' places, blackouts and contracts' end dates stay in their calendar quarters, so a slip may
cost more, overfill a wave or make a clash. It's made anyway, and in waves that are over too. But if
a move would slip past the last wave, nothing changes: add a wave to `trainer_places`, and start the
board again. Every move then keeps its quarter, unless it's returning to one that was outside the
waves.

## Finding a better plan
`f` looks for a plan with fewer clashes. On a tie it wants fewer people beyond the trainers' places,
and on a tie again a lower total, so a better plan may cost more. It leaves pinned moves alone, and
moves nothing into or out of a wave that's over. What it finds is one step for undo, and has no
needless change: putting any one move back would make it worse.

To call a search off, make Esc your first key while it's running. `q` and Ctrl-C call it off and
leave, and so does closing the terminal or a signal such as SIGTERM. The board, the draft, undo and
redo are then as they were before `f`, though you have to wait for the search to end. Any other key
acts on the search's result.

**It may not find the best plan,** and "nothing better" doesn't mean that there's none. The same
programme, plan and pins always give the same answer. It takes about half a second on the sample,
and about five on 1,000 offices with 20 applications and 40 waves.

## Describing your own state
Edit programme.json in the folder, and start the board again. The draft keeps its quarters, and
new moves go in the last wave. If you take out an office or an application, the draft remembers its
quarters and pins until you put it back. To start from a fresh first plan instead, delete
draft.json.

Saving over a named plan drops any of its moves that the programme now lacks. The question says how
many, and names one of them.

A move whose quarter is outside the waves is shown, priced and timetabled in the nearest wave. While
it's in that wave and unpinned, the draft keeps its own quarter, so mending a mistyped date brings
it back. Saving the plan under a name accepts the waves as shown, and the draft then forgets those
quarters.

**Record finished waves by `next_wave`, and not by changing `first_wave`.** A later `first_wave` puts
the finished moves in the new first wave, and books their people again.

```json
{
  "first_wave": "2027-Q3",
  "next_wave": "2027-Q4",
  "trainer_places": [300, 300, 200, 300],
  "contracts": [
    {"name": "Old mail", "cost_per_quarter": 90000, "earliest_end": "2027-Q3", "term_quarters": 4}
  ],
  "converters": [{"name": "Mail gateway", "cost_per_quarter": 18000}],
  "applications": [{"name": "Mail", "contract": "Old mail", "converter": "Mail gateway"}],
  "offices": [
    {"name": "Treasury", "people": {"Mail": 180}, "blackouts": ["2028-Q1"]},
    {"name": "Courts and Tribunals", "short_name": "Courts", "people": {"Mail": 290}}
  ],
  "links": [{"offices": ["Treasury", "Courts and Tribunals"], "applications": ["Mail"]}]
}
```

- `trainer_places` has a number for each quarterly wave: how many people can be trained in it.
- `next_wave` is optional. The waves before it are over, so `f` leaves them as they are. You can
  still move things into or out of them, to record what happened. If a contract's earlier end date is
  in a quarter before it, screen 2 says that the date has passed, and offers no saving.
- `blackouts` is optional too, and lists the quarters in which an office can't move. Both fields
  take any quarter, even outside the waves.
- A contract may end on the last day of `earliest_end`, or every `term_quarters` after that. Costs
  are in whole units of your currency.
- Several applications may share a contract or a converter. One that's in no link needs no converter.
- `people` lists the applications that an office has to move, and how many to train for each.
- On a terminal of 80 columns, the board gives an office's name 11 columns if there are 9 waves or
  more, and up to 21 if there are fewer. If names look alike when they're cut to that, give the
  offices a `short_name`. Only the board's rows show it, and adding or changing one changes no plan.
  It can't be blank, or the same as another office's name or short name.
- A link says that two offices exchange work in those applications.

## Known limits
- The draft is saved within half a second of a change, with one exception. A change just before
  Ctrl-Z isn't saved until the board resumes.
- With 1,000 offices, one converter for all 20 applications and a wide terminal, holding an arrow
  can freeze the board for ten seconds or more.
- Opening a saved plan changes waves that are over too.
- With `next_wave` after the last wave, `f` only says that it found nothing better.
- `w` replaces any file that has a timetable's name, even if it's one of your own.
- Renaming or replacing the folder while it's open can lose a change.

## What's proved, and what's tested
Proved, for every plan of a programme that has been read:
- **Contracts.** A contract's users are just the moves of its applications. It ends on the first
  permitted date on which all of them have left, and is charged for each quarter from the first wave
  until then. So no office loses its old software before it has moved.
- **Stragglers.** The moves that count as stragglers are exactly the users who leave after the
  permitted date before that one. The contract can't end on that date unless each of them moves
  earlier, and it ends by then if they all move in time and the rest stay where they are. There are
  no stragglers if that date is before the first wave.
- **Converters.** Each of the programme's links belongs to its application's converter, which is
  charged for exactly the quarters in which some linked offices differ, once each.
- **Waves.** A wave's bookings are the people of its moves, and everyone is booked once. A wave
  counts as overfilled exactly when it has more people than places.
- **Clashes.** A move counts as a clash exactly when it's in one of its office's blackouts.
- **Totals.** The total is one charge for each contract and each converter. The cost of a move is
  exactly what it would add to that total.
- **The board.** Every move is always in some wave, and the charges, total, overfilled waves and
  clashes are always those of the present plan. Undo and redo go one step, and forget no plan.
  Saving or deleting a named plan leaves all that could be undone or redone.
- **Pins.** For as long as a move stays pinned, nothing on the board changes its quarter, not even
  undo or redo. Moving things changes no pin, and opening a plan unpins just the moves that it
  shifts.
- **Slips.** A slip from a wave delays just the unpinned moves in that wave and the later ones, each
  by one quarter. It counts them, and keeps the plan's name and pins. It's refused exactly when one
  of them is in the last wave, and then changes nothing on the board, not even what can be redone.
  One undo puts back the plan that it changed. `>` keeps the same move selected, and never changes a
  move in a wave before the selected one.

The search isn't proved, but its answer is checked every time, and the check is proved. So `f` either
leaves the board just as it was, or puts a better plan on it. That plan has the same name and pins,
and changes no pinned move and no wave that's over. Adding up the people beyond the trainers' places,
which helps to decide what's better, is only tested.

It's also proved that starting a search, running it and calling it off each leave the board just as
it was, with its undo and redo. That the right keys and signals call it off in time, and that the
files stay as they were, is only tested.

Proved of saved plans:
- No two have the same name. The comparison ranks all of them, cheapest first. Each is priced by
  the programme as it is now, so editing the programme can change a saved plan's total.
- Whenever plans.json is written, it keeps every plan that was read at the start or successfully
  saved since, unchanged, unless the planner has pressed `y` to replace or delete that one.
- Saving under a name writes the board's plan, with no pins. It leaves out any move that has been
  taken out of the programme, even if the plan that it replaces had one. Just those moves are
  handed to the question before replacing it, and it loses no others.
- A draft or a plan reads back as it was written, whatever the names in it.
- After an edit to the programme, each move keeps its calendar quarter if that's still a wave, and
  otherwise goes in the nearest wave. A move that the plan lacks goes in the last. The moves that
  get a new wave are counted, and just those lose their pins.
- Whenever the draft is written, it has the board's pins, and each move has its quarter on the board.
  But until the waves are accepted, a move that was outside them at the start keeps its own quarter
  while it's unpinned and in the nearest wave. The draft also keeps the quarter and the pin of each
  move that has been taken out of the programme. The one exception is at the start, when lost pins
  are taken out of draft.json: that keeps every quarter as it was read, but that it takes out just
  the lost pins is only tested.
- The board's title is its plan's bare name exactly when a plan is saved under that name, and gives
  every move the quarter that it has on the board.
- Choosing a saved plan to open leaves an unsaved one on the board, and raises a question instead.
- A draft or a plan is refused if it has a quarter that can't be read, and none is stored with one.

Those proofs start once the files have been read, and stop at the numbers that are handed to the
screens and the text that's handed to the disk. The rest is only tested:
- That the programme has just what programme.json says: its people, prices, dates, blackouts and
  links.
- That the board starts with the draft's plan and pins.
- That each key makes the right step, on the selected move. For `>`, that's one slip, from that
  move's wave, and only on the board.
- What the screens and the timetables show, including the dates and the `!`, `#` and `*` marks. The
  board, the lists of contracts and converters, the comparison and whole timetables are compared
  with a separate model, on generated programmes of 4 offices, 3 applications and 6 waves. The `@`
  mark, the explanation of a converter, the scrolling of lists and small terminals are tested only
  on the sample. Odd names on the board and the scrolling of panels are tested on generated text.
- That the search changes nothing needlessly, always gives the same answer, and doesn't give up
  while a single move would help, against that model. That it comes within 5% of the sample's
  cheapest plan is tested in four cases: as it is, and with a pin, blackouts or past waves.
- What the screen says of a search, of a slip and of lost pins, that a lost pin stays lost, and that
  a new name can't end in "(adjusted)" or "(draft)".
- That the title reaches the screens and the timetables, and whether it says "(adjusted)" or
  "(draft)".
- That `w` warns of the other .txt files, on generated folders and paths.
- That a missing move comes back where it was left, with its pin, over several starts with generated
  edits. So does one that was outside the waves, and only saving under a name accepts the waves.
- That adding a wave after a refused slip shifts only the moves that are returning to their own
  quarters, on generated programmes and drafts.
- That screen 2 offers a saving just until its date has passed, against the model.
- That short names are shown only on the board's rows, and that a blank or taken one is refused.
- That the question before replacing or deleting a plan names it, and that `d` and Enter act on the
  selected one. That it counts the moves that will be dropped and names an office, at 80 columns, is
  tested on generated edits and long names.
- That `s` really saves, under the name that was typed, and that each text goes to the right file.
- That the draft is saved in time, even for a first plan once it's been saved or its timetables
  written.
- That a second board is kept out, that other damage is refused, and that a damaged file is left
  alone.
- That the files survive simulated crashes, disk failures and power cuts, while a plan is added,
  replaced or deleted, or the draft is saved.
- That a programme whose total could overflow is refused.
- Size: a script drives a state of 1,000 offices, 20 applications and 40 waves, slips its plan, calls
  a search off, and has the plan improved within twenty seconds. The sample's limit of two seconds is
  tested in a script too.

Indexes and sums are checked as the program runs. It isn't proved that those checks always pass, and
the proofs don't cover a step in which one fails.
