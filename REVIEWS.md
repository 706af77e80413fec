# Reviews

## 2027-01-09, at 8489c42
Two bugs, both small. No wrong total, missing mark, panic or lost saved plan was found.

Tried, on the built program in a terminal:
- 300 generated programmes, each with 60 random keys (arrows, `o`, `p`, `>`, `u`, `r`) and then `f`,
  against a new model. Totals, warnings and drafts agreed, and every search kept its rules.
- Searches of up to 100,000 moves, 400 waves or 1,000 applications. The slowest took 6.5 seconds.
- Files that were cut short, empty, doubled, linked or changed while in use; repeated and unknown
  fields; a second board; signals, Ctrl-Z and a closed terminal.
- Long, non-Latin and hostile names, dates in the years 0 and 9999, tiny terminals, and saving,
  replacing, opening and deleting plans around edits to the programme.

### Bugs
**1. Adding a wave, as the screen advises, doesn't let the plan slip, and makes it dearer.**
- Input: on a fresh sample, save as "Agreed" and quit. Add the office
  `{"name": "Parks", "people": {"Mail": 50}}` and start. Parks is in 2030-Q2, and the total is
  5,109,000. Press `>` on Treasury's Mail: there's no later wave, and one can be added. Quit, add a
  wave of 600 to `trainer_places`, start, and press `>` again.
- Right: 22 moves slip, from 5,109,000 to 6,029,000. The screen, README.md ("add a wave to
  `trainer_places`, and start the board again") and the ticket's case 4 all give that remedy. It's
  what happens if the timetables were written before quitting.
- Seen: the board starts with Parks in 2030-Q3 and a total of 5,469,000, saying that 1 move was
  given a new wave. `>` is refused with the same advice. A fourteenth wave does the same again.
- Also on a first plan: in a fresh sample, give Police's Mail 650 people, so that it fits no wave.
  `>` is refused with 12, 13 and 14 waves, and the total goes 4,628,000, 5,006,000, 5,024,000, with
  no notice at the start. NOTES.md allows for these moves to be placed afresh, but not for the
  advice to fail.

**2. A change just before Ctrl-Z isn't saved for as long as the board is suspended.**
- Input: on a fresh sample, started from a shell, press Right and, 0.2 seconds later, Ctrl-Z.
- Right: draft.json has the move. NOTES.md says that it's saved within half a second of a change.
- Seen: three seconds later there's no draft.json. It was written only once the terminal was closed.
  A copy of the folder, a kill or a power cut in between would miss the change.

### For the owner to decide
Each of these is allowed by README.md or NOTES.md, and was seen on the sample.
- **One key after a mistyped `first_wave` loses the whole draft.** With 2037-Q3 for 2027-Q3, the
  screen says that 21 moves were given a new wave. Press `p`, quit and mend the typo: all 21 are in
  the last wave, and only a named plan can bring them back. Should the old quarters be kept?
- **Replacing a saved plan while an office is left out drops that office from it.** The question
  doesn't say so. With Transport put back, "Agreed" has its two moves in the last wave.
- **A missing office doesn't slip.** Take Transport out, slip everything, and put it back. It has
  its old quarters, ahead of the others, and nothing says so.
- **A pin changes the order of a slipped plan** (the open question in NOTES.md). Pin Courts' Case
  files and slip everything: Courts' other two moves join it in 2028-Q3, which is overfilled.
- **Opening a saved plan rewrites waves that are over,** with no notice. With `next_wave` at
  2028-Q3, opening an older plan took Treasury's Mail from 2027-Q4 back to 2027-Q3.
- **`w` replaces a planner's own file** if it has a timetable's name, such as timetables/police.txt,
  with no warning. An outside edit of draft.json is also replaced without one.

Also noticed: if draft.json or plans.json is a symbolic link, the board opens it, but every save
fails with "access is denied". And two applications whose names begin alike, such as "Microsoft
Office Word" and "Microsoft Office Access", look the same on the board's rows at 80 columns.

## 2027-01-09, a second look, at 6832f7c
One small bug, of speed. No wrong total, missing mark, panic or lost saved plan was found. The code
is as it was for the review above, so its findings still stand.

Tried, on the built program in a terminal, where that review hadn't looked:
- 600 generated folders, each started 7 times with a different programme, against a new model. The
  keys saved, replaced, opened and deleted plans, among moves, pins, slips, undo and redo. After each
  run, draft.json, plans.json and the lines of every timetable agreed.
- Folders written by three earlier versions (69e70be, a971cc3, b6541dd). The totals were the same.
- Held keys, `w` and `f` on large states of other shapes: one contract and converter for everything,
  a hub, every office linked to every other, twice as many people as places, and most waves over.
  The slowest search took 15 seconds, on 850,000 links.
- Stopping a search, and renaming or replacing the whole folder while it's open.
- Pasting, clicks, modified arrows, other keys in a dialog, resizing and `NO_COLOR`.
- A byte order mark, CRLF, other encodings, odd numbers, and odd paths to the folder.

### Bugs
**1. On a large state with one shared converter, holding an arrow freezes the board.**
- Input: the state of test/large.py, with all 20 applications given the converter "App 0", on a
  terminal of 200 by 50. Press Right, and then hold Down for 8 seconds, at 30 keys a second.
- Right: the selection keeps up, and draft.json is saved within half a second, as NOTES.md says.
  README.md gives this size, and lets applications share a converter. With a converter each, the
  keys were done in 8.5 seconds, and the screen never stood still for more than 0.1.
- Seen, in three runs: the screen stood still for 6 to 15 seconds at a time, and the keys took 17 to
  30 seconds. The draft was saved after 0.75 to 1.3 seconds. Nothing was lost. On a like state at 80
  columns, the board was only a second behind.

### For the owner to decide
README.md and NOTES.md allow each of these, or don't cover it. All were seen on the sample.
- **Ctrl-C during a search replaces the draft for good.** Press Left on the Police's case files
  (4,624,000), then `f`, and Ctrl-C while it says that it's searching. The search finishes, its plan
  is saved, and the program exits with nothing printed. At the next start, 17 of the 21 moves have
  other quarters (3,363,000), there's no notice, and there's nothing to undo. `q` and closing the
  terminal do the same. So a planner who hits `f` by mistake and tries to stop it loses any plan that
  has no name. Esc doesn't stop it either, and clears the line that says what changed. Should leaving
  during a search keep the plan that it started from?
- **A mistyped `next_wave` makes any plan look hard to beat.** With 2038-Q3, `f` says that it "found
  nothing better" than 5,109,000. With 2028-Q3 it finds 4,145,000. No screen shows `next_wave`, or
  says that every wave is over.
- **Screen 2 offers savings that are past.** With `next_wave` at 2029-Q4, it says that ending
  PostRoom mail on 30 Jun 2029 "would save 360,000", if Education moves by 2029-Q2.
- **Dropping the finished waves books their people again.** Save the plan, set `first_wave` to
  2028-Q3, and take out the first four `trainer_places`. The 10 finished moves go in 2028-Q3, which
  has 2,520 booked. The screen says that they got a new wave, but `f` then gives them future dates,
  even with `next_wave` at 2028-Q3. README.md doesn't say to leave `first_wave` alone.
- **If the folder is renamed while it's open, `w` hides the failed save.** After Right, the screen
  says "Not saved". `w` makes a new folder of the old name, the draft is saved there, the warning
  goes, and the exit code is 0. The renamed folder, which has the programme, lacks the change.
- **If the folder is replaced by a copy while it's open, a second board gets in.** Both then write
  the same draft.json. The first board's move was lost, and both exited with 0.

Also noticed: timetables' file names lose vowel and tone marks, so सेना and सोना become स-न.txt and
स-न-2.txt, and İçişleri becomes i-çişleri.txt. Each file has the right name inside.
