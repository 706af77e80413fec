# Notes

## Open questions
- **When in its quarter does an office move?** The spec doesn't say. Here it switches on the first
  day of its wave, and a contract can end only on the last day of a quarter. So an office that moves
  in Q1 has missed an end date of 31 December, and linked offices that move in Q1 and Q3 need their
  converter in Q1 and Q2.
- **May a wave be overfilled?** The spec says "within the capacity of the trainers", and also that
  overfilled waves are marked. Here such a move is allowed and marked, so that a planner can swap two
  offices one step at a time.
- **What's in the total?** Old contracts and converters, which are the only charges that the spec
  names. New software and training aren't priced.

## Rules that must always hold
1. A contract is charged until the first permitted end date after its last user leaves. It never
   ends while someone is using it, and never runs past a date on which it could have ended.
2. The stragglers of a contract are exactly the users who have to move earlier for it to end at the
   renewal before.
3. A converter is charged for exactly the quarters in which linked offices differ, once however many
   share it.
4. An overfilled wave is always marked: on every screen, in the comparison and in the timetables.
5. A plan's total is its contracts and its converters, each counted once.
6. A saved plan is never lost or changed unless the planner agrees to it.
