# Office Migration Waves

This program is for a planner who is moving a state's offices to new software over several years.
It's a full-screen board in the terminal, on which you choose when each office changes each of its
applications. As you work, it shows what the plan costs and where it needs more trainers than you
have. It can also search for a better plan, compare the plans that you've saved, and write a
timetable for each office.

## The words that it uses
- The **programme** is the facts that you plan from: the offices, their applications, the trainers
  and the prices. You write it in the file programme.json.
- A **wave** is one quarter of the calendar in which offices can change software. Each wave has a
  number of trainers' places, and it's **overfilled** if it has more people than that to train.
  A wave is **over** once the programme's `next_wave` is a later quarter.
- A **move** is one office changing one application, such as the Treasury changing its mail. It
  happens on the first day of its wave. A **plan** puts every move in some wave.
- A **contract** pays for an application's old software, in all the offices. It can end only on
  certain dates, each the last day of a quarter, and it renews if anyone still uses the software.
- A **straggler** is a move that keeps a contract alive past a renewal. If all of a contract's
  stragglers moved in time, it could end on that earlier date.
- A **converter** is a temporary bridge between an application's old and new software. Offices that
  exchange work in the application are **linked**. The converter has to run, and be paid for, in
  each quarter in which one of them has moved and the other hasn't.
- A **blackout** is a quarter in which an office can't move, and a **clash** is a move that's in one.
- A plan's **total** is what it pays for the old contracts and the converters.
- The **draft** is the plan that's on the board. It's saved as you work.
- A move that's **pinned** stays in its quarter until you unpin it.

## A first run
Build the program, and have it write a sample programme in a new folder, here called data:

    stet build
    tmp/main --sample data

The board opens on a first plan for eight offices, whose total is 5,109,000. Each row is a move, and
each column is a wave.

1. Press `f` to find a better plan. The screen says "Better plan: 18 moves changed, and the total
   went from 5,109,000 to 3,363,000."
2. Press `s`, type `Improved` and press Enter, to save the plan under that name.
3. Press `5` to see the timetables, and `w` to write them. The screen says "Wrote 8 timetables in
   data/timetables."
4. Press `q` to quit.

The Treasury's timetable is now in data/timetables/treasury.txt, and it begins like this:

    Timetable for Treasury
    Plan: Improved

    Moves to the new software
      1 Jan 2028  Mail, 180 people to train
      1 Oct 2029  Documents, 180 people to train

To carry on from where you left off, run `tmp/main data`.

## Working on the board
| Key | What it does |
|-|-|
| Up, Down | Choose a row |
| Left, Right | Move the chosen application to an earlier or a later wave |
| `o` | Bring the office's other applications to that wave too |
| `>` | Slip the rest of the plan by a quarter, from the chosen move's wave on |
| `p` | Pin the chosen move in its quarter, or unpin it |
| `f` | Find a better plan. Esc calls the search off |
| `u`, `r` | Undo, redo |
| `s` | Save the plan under a name |
| `1` to `5`, Tab | Show the board, the contracts, the converters, the saved plans or the timetables |
| Space, `b` | Scroll the panel below a list, down or back |
| Enter, `d` | Open or delete a saved plan, on screen 4 |
| `w` | Write the timetables, on screen 5 |
| `?`, `q` | Explain the keys and the marks, quit |

On the board, `!` marks an overfilled wave, `#` a clash and `*` a straggler. To try it on a fresh
sample, go down to the Police's case files and press Left. That overfills a wave, but ends a
contract two quarters sooner. Overfilled waves and clashes are allowed, and cost nothing, but
they're also marked at the top of every screen, in the comparison of plans and in the timetables.

`@` marks a pinned move, which Left, Right, `o`, `>` and `f` leave where it is. Pins belong to the
draft, and saved plans have none. If opening a saved plan or editing the programme gives a pinned
move another quarter, it loses its pin, and the screen says how many did.

## The files
The draft is in the folder's draft.json, the named plans are in plans.json, and the timetables are
in timetables/. `w` replaces each office's timetable and removes nothing. It warns of any other .txt
files there, such as the timetable of an office that has been renamed. Check those before you send
the folder out.

**No other program may write draft.json or plans.json while a board is open,** so pause any service
that syncs the folder. Before each write of plans.json, the board reads it again, and refuses if it
has a plan that came from somewhere else. That check misses a change that's made between the read
and the write. draft.json is simply replaced.

## Slipping the plan
When the rollout is paused, choose a move in the first wave that's held up, and press `>` on the
board. Every move in that wave or a later one goes a quarter later, whichever office it belongs to.
The screen says how many slipped, and the total before and after. It's one step for undo.

**Pinned moves don't slip,** and the screen says how many were left behind. Unpin them first if they
should go too.

Trainers' places, blackouts and contracts' end dates stay in their calendar quarters, so a slip may
cost more, overfill a wave or make a clash. It's made anyway, and in waves that are over too. But if
a move would slip past the last wave, nothing changes: add a wave to `trainer_places`, and start the
board again. Every move then keeps its quarter, unless it's returning to one that was outside the
waves.

## Finding a better plan
`f` looks for a plan with fewer clashes. On a tie it wants fewer people beyond the trainers' places,
and on a tie again a lower total, so a better plan may cost more. It leaves pinned moves alone, and
moves nothing into or out of a wave that's over. What it finds is one step for undo, and has no
needless change: putting any one move back would make it worse.

To call a search off, make Esc your first key while it's running. `q` and Ctrl-C call it off and
leave, and so does closing the terminal or a signal such as SIGTERM. The board, the draft, undo and
redo are then as they were before `f`, though you have to wait for the search to end. Any other key
acts on the search's result.

**It may not find the best plan,** and "nothing better" doesn't mean that there's none. The same
programme, plan and pins always give the same answer. It takes about half a second on the sample,
and about five on 1,000 offices with 20 applications and 40 waves.

## Describing your own state
Edit programme.json in the folder, and start the board again. Plans go by names and calendar
quarters, so each move keeps its quarter, and new moves go in the last wave. The screen says how many
were given a new wave. If you take out an office or an application, the draft remembers its quarters
and pins until you put it back. To start from a fresh first plan instead, delete draft.json.

A named plan stays as it was in its file until you save over it. That drops any of its moves that
the programme now lacks, so the question before it says how many, and names one of them.

A move whose quarter is outside the waves is shown, priced and timetabled in the nearest wave. While
it's in that wave and unpinned, the draft keeps its own quarter, so mending a mistyped date brings
it back. Saving the plan under a name accepts the waves as shown, and the draft then forgets those
quarters.

**Record finished waves by `next_wave`, and not by changing `first_wave`.** A later `first_wave` puts
the finished moves in the new first wave, and books their people again.

Here is a small programme that has every field:

```json
{
  "first_wave": "2027-Q3",
  "next_wave": "2027-Q4",
  "trainer_places": [300, 300, 200, 300],
  "contracts": [
    {"name": "Old mail", "cost_per_quarter": 90000, "earliest_end": "2027-Q3", "term_quarters": 4}
  ],
  "converters": [{"name": "Mail gateway", "cost_per_quarter": 18000}],
  "applications": [{"name": "Mail", "contract": "Old mail", "converter": "Mail gateway"}],
  "offices": [
    {"name": "Treasury", "people": {"Mail": 180}, "blackouts": ["2028-Q1"]},
    {"name": "Courts and Tribunals", "short_name": "Courts", "people": {"Mail": 290}}
  ],
  "links": [{"offices": ["Treasury", "Courts and Tribunals"], "applications": ["Mail"]}]
}
```

- `trainer_places` has a number for each quarterly wave: how many people can be trained in it.
- `next_wave` is optional. The waves before it are over, so `f` leaves them as they are. You can
  still move things into or out of them, to record what happened. If a contract's earlier end date is
  in a quarter before it, screen 2 says that the date has passed, and offers no saving.
- `blackouts` is optional too, and lists the quarters in which an office can't move. Both fields
  take any quarter, even outside the waves.
- A contract may end on the last day of `earliest_end`, or every `term_quarters` after that. Costs
  are in whole units of your currency.
- Several applications may share a contract or a converter. One that's in no link needs no converter.
- `people` lists the applications that an office has to move, and how many to train for each.
- On a terminal of 80 columns, the board gives an office's name 11 columns if there are 9 waves or
  more, and up to 21 if there are fewer. If names look alike when they're cut to that, give the
  offices a `short_name`. Only the board's rows show it, and adding or changing one changes no plan.
  It can't be blank, or the same as another office's name or short name.
- A link says that two offices exchange work in those applications.

## Known limits
- The draft is saved within half a second of a change, with one exception. A change just before
  Ctrl-Z isn't saved until the board resumes.
- With 1,000 offices, one converter for all 20 applications and a wide terminal, holding an arrow
  can freeze the board for ten seconds or more.
- Opening a saved plan changes waves that are over too.
- With `next_wave` after the last wave, `f` only says that it found nothing better.
- `w` replaces any file that has a timetable's name, even if it's one of your own.
- Renaming or replacing the folder while it's open can lose a change.

## What's proved, and what's tested
What's *proved* has been shown by Stet's prover to hold for every programme and plan. What's *tested*
has only been tried, on the sample or on generated cases. Some tests compare the program with a
*model*, which is a slow and separate version of the rules, on generated programmes of 4 offices, 3
applications and 6 waves. `stet prove --thorough` and `stet test --thorough --scripts` run it all.

The proofs start once the files have been read, and stop at the numbers that are handed to the
screens and the text that's handed to the disk. Indexes and sums are checked as the program runs. It
isn't proved that those checks always pass, and the proofs don't cover a step in which one fails.

### Costs and marks
These are proved:
- A contract's users are just the moves of its applications. It ends on the first permitted date on
  which all of them have left, and is charged for each quarter from the first wave until then. So no
  office loses its old software before it has moved.
- The stragglers are exactly the users who leave after the permitted date before that one. The
  contract can't end on that date unless each of them moves earlier, and it ends by then if they all
  move in time and the rest stay where they are. There are none if that date is before the first
  wave.
- Each link belongs to its application's converter, which is charged for exactly the quarters in
  which some linked offices differ, once each.
- The total is one charge for each contract and each converter. The cost of moving something is
  exactly what that would add to the total.
- A wave's bookings are the people of its moves, and everyone is booked once. A wave counts as
  overfilled exactly when it has more people than places, and a move counts as a clash exactly when
  it's in one of its office's blackouts.

It's only tested that the programme has just what programme.json says, and that one whose total
could overflow is refused.

### Moving, pinning and slipping
These are proved:
- Every move is always in some wave, and the board's charges, total, overfilled waves and clashes are
  always those of its present plan.
- Undo and redo go one step, and forget no plan. Saving or deleting a named plan leaves all that
  could be undone or redone.
- For as long as a move stays pinned, nothing on the board changes its quarter, not even undo or
  redo. Moving things changes no pin, and opening a plan unpins just the moves that it shifts.
- A slip from a wave delays just the unpinned moves in that wave and the later ones, each by one
  quarter. It counts them, and keeps the plan's name and pins. One undo puts back the plan that it
  changed. It's refused exactly when one of those moves is in the last wave, and then changes nothing
  on the board, not even what can be redone.
- `>` keeps the same move selected, and never changes a move in a wave before the selected one.

It's only tested that each key makes the right step, on the selected move, and that `>` works only
on the board. So is the advice after a refused slip: adding a wave shifts only the moves that are
returning to their own quarters.

### The search
The search itself isn't proved. Its answer is checked on every call, and that check is proved. So
`f` either leaves the board just as it was, or puts a better plan on it. That plan has the same name
and pins, and changes no pinned move and no wave that's over. It's also proved that starting a
search, running it and calling it off each leave the board as it was, with its undo and redo.

These are only tested:
- The people beyond the trainers' places, who help to decide what's better, are added up correctly.
- By the model, the search changes nothing needlessly, always gives the same answer, and doesn't
  give up while a single move would help.
- It comes within 5% of the cheapest plan that's known for the sample, in four cases: as it is, and
  with a pin, blackouts or past waves.
- The right keys and signals call it off in time, and the files then stay as they were.

### Saved plans
These are proved:
- No two have the same name. The comparison ranks all of them, cheapest first. Each is priced by the
  programme as it is now, so editing the programme can change a saved plan's total.
- Whenever plans.json is written, it keeps every plan that was read at the start or successfully
  saved since, unchanged, unless the planner has pressed `y` to replace or delete that one.
- Saving under a name writes the board's plan, with no pins, and without any move that has been taken
  out of the programme. A plan that it replaces loses just those moves, and just those are handed to
  the question.
- The board's title is its plan's bare name exactly when a plan is saved under that name, and gives
  every move the quarter that it has on the board.
- Choosing a saved plan to open leaves an unsaved one on the board, and raises a question instead.

These are only tested:
- `s` really saves, under the name that was typed, and `d` and Enter act on the selected plan.
- The question before replacing or deleting a plan names it. It counts the moves that will be
  dropped and names an office, at 80 columns, even if the names are long.
- Any other title ends in whichever of "(adjusted)" and "(draft)" is right, and a new name can't end
  in either.

### The draft, and edits to the programme
These are proved:
- After an edit to the programme, each move of a plan keeps its calendar quarter if that's still a
  wave, and otherwise goes in the nearest wave. A move that the plan lacks goes in the last. The
  moves that get a new wave are counted, and just those lose their pins.
- When the draft is saved, it has the board's pins, and each move has its quarter on the board. But
  until the waves are accepted, a move that was outside them at the start keeps its own quarter while
  it's unpinned and in the nearest wave. The draft also keeps the quarter and the pin of each move
  that has been taken out of the programme.
- The only other write of draft.json takes out lost pins, at the start. It keeps every quarter as it
  was read.

These are only tested:
- The board starts with the draft's plan and pins. Just the lost pins are taken out of the file, and
  they stay lost.
- The draft is saved in time, even for a first plan once it's been saved or its timetables written.
- Over several starts with generated edits, a move that was missing or outside the waves comes back
  as it was left, and only saving under a name accepts the waves.

### The files
It's proved that a draft or a plan reads back as it was written, whatever the names in it. It's
refused if it has a quarter that can't be read, and none is stored with one.

These are only tested:
- Each text goes to the right file, and a plan that another program has put in plans.json isn't
  written over.
- A second board is kept out, other damage is refused, and a damaged file is left alone.
- The files survive simulated crashes, disk failures and power cuts, while a plan is added, replaced
  or deleted, or the draft is saved.
- `w` warns of the other .txt files, on generated folders and paths.

### The screens, the timetables and speed
All of this is only tested:
- The board, the lists of contracts and converters, the comparison and whole timetables agree with
  the model, including their dates, their titles and the `!`, `#` and `*` marks. Screen 2 offers a
  saving just until its date has passed.
- Odd names on the board and the scrolling of panels are tried on generated text. Short names are
  shown only on the board's rows, and a blank or taken one is refused.
- The `@` mark, the explanation of a converter, the scrolling of lists, small terminals and what's
  said of a search or a slip are tried only on the sample and a few other fixed programmes.
- A script drives a state of 1,000 offices, 20 applications and 40 waves. It slips the plan, calls a
  search off, and has the plan improved within twenty seconds. Another allows the sample's search two
  seconds.
