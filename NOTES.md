# Notes

## Open questions
None.

## Rules that must always hold
1. A contract is charged until the first permitted end date after its last user leaves. It never
   ends while someone is using it, and never runs past a date on which it could have ended.
2. The stragglers of a contract are exactly the users who have to move earlier for it to end at the
   renewal before.
3. A converter is charged for exactly the quarters in which linked offices differ, once however many
   share it.
4. A plan's total is its contracts and its converters, each counted once.
5. An overfilled wave or a clash is always marked: on the board, at the top of every screen, in the
   comparison and in the timetables of the offices that it affects.
6. A saved plan is never lost or changed unless the planner agrees to it, and never loses a move
   unless the question said so.
7. A timetable gives a saved plan's bare name only if every move has the quarter that the saved plan
   gives it.
8. Taking back an edit to the programme restores each move's quarter in the draft. For a move that
   was taken out, that's always so. For one that was left outside the waves, it's so unless the
   planner has since moved or pinned it, or saved the plan under a name.
9. While a move is pinned, its quarter never changes.
10. The search never leaves a worse plan than it was given, and never changes a wave that's over. If
    it's called off, it changes nothing.
11. A slip never makes a move earlier, or more than one quarter later, and never changes a move in a
    wave before the selected one. One undo puts back all that it changed.
12. A folder that an earlier version opened still opens, with the same totals.

## Other rules
These are the ones that neither SPEC.md nor README.md gives.

### Costs and marks
- An office that moves in Q1 has missed an end date of 31 December, and linked offices that move in
  Q1 and Q3 need their converter in Q1 and Q2.
- New software and training aren't priced.
- A contract is charged after the last wave too, if it ends later. One that nobody uses ends on its
  first permitted date from the first wave on.
- A person who is trained for two applications in one wave takes two places.
- Each move in a blackout is one clash, even if it's pinned, has no people or is in a wave that's
  over. The comparison has a column of clashes only if some saved plan has one.
- The board shortens a number of 10,000 or more, rounding down, as in 12k. Other screens are exact.

### Starting
- A new board puts each move, in the file's order, in the first wave that has room, or else the last,
  whatever the blackouts and past waves. It does so afresh at each start, until the planner moves or
  pins something, saves the plan, writes its timetables or has a slip refused. Until then there's no
  draft.
- The program won't start on a folder that another board has open, or whose files are damaged. A
  quarter that can't be read counts as damage, and so do two plans of one name. Nor will it start if
  the disk reports an error as it syncs the folder.
- It refuses a programme with nothing to move, with waves after the year 9999, or whose total could
  overflow 64 bits.
- Names are compared exactly, whether they're those of plans or in the programme. An office's short
  name may be its own name.

### The draft
- The draft is saved before a search, since a signal such as SIGTERM waits only five seconds for it.
  It's also saved at exit. If a save fails, the screen says so and it's tried again, and if it still
  fails at exit, the exit code is 1.
- The draft keeps the quarter and the pin of a move that the programme no longer has, whatever the
  planner does, and with no time limit. That move takes no places, costs nothing, is on no screen
  and in no timetable, and isn't counted among those that lose a pin. It returns to the draft's
  quarter, even if the plan has since slipped or another has been opened.
- A pin that's lost to an edit of the programme is taken out of draft.json as the board appears. If
  the edit is taken back, the move gets its quarter back, but the pin stays lost.
- A move whose quarter is outside the waves gets that back in the draft if it's unpinned again, or
  returns to the nearest wave, before the board is closed. The planner is told of it at every start.
  Writing the timetables doesn't accept the waves, and nor does a save that's declined or fails.
- Only the draft's own quarters are kept in that way. A move that opening a saved plan shifts is
  kept in the wave where it's shown, even if that plan has it outside the waves.

### Saved plans
- Saving under a blank name uses the plan's present name. Saving isn't a step for undo.
- The title, on the screens and in the timetables, is "Agreed (adjusted)" if the board has the saved
  plan "Agreed" with some moves given a new wave by an edit to the programme. After any other
  difference it's "Agreed (draft)". Pinning a move isn't a difference, and nor is undoing or redoing
  that.
- A new name can't end in "(adjusted)" or "(draft)", spelled just so. A saved plan that has such a
  name can be opened, replaced and deleted. Once it's deleted, the name is a new one.
- Opening a saved plan can be undone. Replacing or deleting one can't be.
- The question before replacing a plan names the first move that it will drop, in the order of
  plans.json. Only then does it shorten the plan's name, to 40 columns.
- If another program adds or changes a plan in plans.json while the board is open, saving or deleting
  a plan is refused until the board has been started again.

### Pins, slips and the search
- `o` says how many pinned moves it left behind.
- A pinned move doesn't stop a slip, even if it's the selected one or is in the last wave. If all
  that would slip are pinned, it isn't a step for undo, and leaves what can be redone.
- Keys are read when the search has run, about a tenth of a second before its result is shown. A
  signal or a closed terminal calls it off even if a key was waiting to be read, since their order
  can't be told by then. A click or a resize isn't a key.

### Timetables
- After each successful write, the screen counts the other files in timetables/ that end in .txt,
  names the first in alphabetical order, and says that they may be out of date. Capitals and accents
  don't count in that order. At 80 columns the warning is shown however long the folder's path is,
  and only the file's name is shortened. If the folder can't be listed, it says so instead.
