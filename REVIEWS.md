# Reviews

## 2027-01-09, at 8489c42
Two bugs, both small. No wrong total, missing mark, panic or lost saved plan was found.

Tried, on the built program in a terminal:
- 300 generated programmes, each with 60 random keys (arrows, `o`, `p`, `>`, `u`, `r`) and then `f`,
  against a new model. Totals, warnings and drafts agreed, and every search kept its rules.
- Searches of up to 100,000 moves, 400 waves or 1,000 applications. The slowest took 6.5 seconds.
- Files that were cut short, empty, doubled, linked or changed while in use; repeated and unknown
  fields; a second board; signals, Ctrl-Z and a closed terminal.
- Long, non-Latin and hostile names, dates in the years 0 and 9999, tiny terminals, and saving,
  replacing, opening and deleting plans around edits to the programme.

### Bugs
**1. Adding a wave, as the screen advises, doesn't let the plan slip, and makes it dearer.**
- Input: on a fresh sample, save as "Agreed" and quit. Add the office
  `{"name": "Parks", "people": {"Mail": 50}}` and start. Parks is in 2030-Q2, and the total is
  5,109,000. Press `>` on Treasury's Mail: there's no later wave, and one can be added. Quit, add a
  wave of 600 to `trainer_places`, start, and press `>` again.
- Right: 22 moves slip, from 5,109,000 to 6,029,000. The screen, README.md ("add a wave to
  `trainer_places`, and start the board again") and the ticket's case 4 all give that remedy. It's
  what happens if the timetables were written before quitting.
- Seen: the board starts with Parks in 2030-Q3 and a total of 5,469,000, saying that 1 move was
  given a new wave. `>` is refused with the same advice. A fourteenth wave does the same again.
- Also on a first plan: in a fresh sample, give Police's Mail 650 people, so that it fits no wave.
  `>` is refused with 12, 13 and 14 waves, and the total goes 4,628,000, 5,006,000, 5,024,000, with
  no notice at the start. NOTES.md allows for these moves to be placed afresh, but not for the
  advice to fail.

**2. A change just before Ctrl-Z isn't saved for as long as the board is suspended.**
- Input: on a fresh sample, started from a shell, press Right and, 0.2 seconds later, Ctrl-Z.
- Right: draft.json has the move. NOTES.md says that it's saved within half a second of a change.
- Seen: three seconds later there's no draft.json. It was written only once the terminal was closed.
  A copy of the folder, a kill or a power cut in between would miss the change.

### For the owner to decide
Each of these is allowed by README.md or NOTES.md, and was seen on the sample.
- **One key after a mistyped `first_wave` loses the whole draft.** With 2037-Q3 for 2027-Q3, the
  screen says that 21 moves were given a new wave. Press `p`, quit and mend the typo: all 21 are in
  the last wave, and only a named plan can bring them back. Should the old quarters be kept?
- **Replacing a saved plan while an office is left out drops that office from it.** The question
  doesn't say so. With Transport put back, "Agreed" has its two moves in the last wave.
- **A missing office doesn't slip.** Take Transport out, slip everything, and put it back. It has
  its old quarters, ahead of the others, and nothing says so.
- **A pin changes the order of a slipped plan** (the open question in NOTES.md). Pin Courts' Case
  files and slip everything: Courts' other two moves join it in 2028-Q3, which is overfilled.
- **Opening a saved plan rewrites waves that are over,** with no notice. With `next_wave` at
  2028-Q3, opening an older plan took Treasury's Mail from 2027-Q4 back to 2027-Q3.
- **`w` replaces a planner's own file** if it has a timetable's name, such as timetables/police.txt,
  with no warning. An outside edit of draft.json is also replaced without one.

Also noticed: if draft.json or plans.json is a symbolic link, the board opens it, but every save
fails with "access is denied". And two applications whose names begin alike, such as "Microsoft
Office Word" and "Microsoft Office Access", look the same on the board's rows at 80 columns.
