# Office Migration Waves

A full-screen board for planning how a state's offices move to new software, a quarter at a time.
As you move an office's applications among the waves, it shows which waves overfill the trainers,
how long each temporary converter has to run, when each old contract can end, and which stragglers
keep one alive past a renewal. It compares saved plans, and writes a timetable for each office.

## Running it

    stet build
    tmp/main --sample data    # writes a sample programme in the folder data, and opens it
    tmp/main data             # carries on from there

| Key | What it does |
|-|-|
| Up, Down | Choose a row |
| Left, Right | Move the chosen application to an earlier or a later wave |
| `o` | Bring the office's other applications to that wave too |
| `u`, `r` | Undo, redo |
| `s` | Save the plan under a name |
| `1` to `5`, Tab | Show the board, the contracts, the converters, the saved plans or the timetables |
| Enter, `d` | Open or delete a saved plan, on screen 4 |
| `w` | Write the timetables, on screen 5 |
| `?`, `q` | Explain the keys and the marks, quit |

On the board, `!` marks an overfilled wave and `*` a straggler. To try it, go down to the Police's
case files and press Left: that overfills a wave, but ends a contract two quarters sooner.

The plan on the board is saved in the folder's draft.json as you work. Named plans go in plans.json,
and timetables in timetables/.

## Describing your own state
Edit programme.json in the folder, and start the board again.

```json
{
  "first_wave": "2027-Q3",
  "trainer_places": [300, 300, 200, 300],
  "contracts": [
    {"name": "Old mail", "cost_per_quarter": 90000, "earliest_end": "2027-Q3", "term_quarters": 4}
  ],
  "converters": [{"name": "Mail gateway", "cost_per_quarter": 18000}],
  "applications": [{"name": "Mail", "contract": "Old mail", "converter": "Mail gateway"}],
  "offices": [
    {"name": "Treasury", "people": {"Mail": 180}},
    {"name": "Courts", "people": {"Mail": 290}}
  ],
  "links": [{"offices": ["Treasury", "Courts"], "applications": ["Mail"]}]
}
```

- `trainer_places` has a number for each quarterly wave: how many people can be trained in it.
- A contract may end on the last day of `earliest_end`, or every `term_quarters` after that. Costs
  are in whole units of your currency.
- Several applications may share a contract or a converter. One that's in no link needs no converter.
- `people` lists the applications that an office has to move, and how many to train for each.
- A link says that two offices exchange work in those applications.

## What's proved, and what's tested
Proved, for every plan of a programme that has been read:
- A contract ends on the first permitted date on which all of its users have left, and is charged
  for each quarter from the first wave until then.
- Its stragglers are exactly the users who leave after the permitted date before that one.
- A converter is charged for exactly the quarters in which some linked offices differ, once each.
- A wave counts as overfilled exactly when it has more people than places.
- The total is one charge for each contract and each converter. The board's charges, total and list
  of overfilled waves are always those of its present plan.
- Adding a plan to the list of saved ones leaves those with other names as they were. The comparison
  ranks all of them, cheapest first.

Only tested:
- Reading programme.json, which includes finding each contract's users and each converter's links.
  The charges are compared with a separate model on generated files.
- What the screens and the timetables show, including the `!` marks and the cost of moving.
- Undo, and that a plan is replaced or deleted only after a yes.
- Writing and reading the saved files, with simulated crashes, disk failures and power cuts.
- Size: a script drives a state of 1,000 offices, 20 applications and 40 waves.

Indexes and sums are checked as the program runs. It isn't proved that those checks never fail.
