import ./model { Offset, Slot, World, wave_count }
import ./programme_file
import ./tests/helpers/programmes { with_next_wave }
import ./tests/helpers/searches { find_better }

// Enough for the model's small programmes.
const small_effort = 1_000_000

fn World.with_move(self, office: Int, application: Int, wave: Int) -> World {
  var moved = copy self
  moved.waves[office][application] = Slot(wave)
  moved
}

test "by the model, what's found is better, keeps to its limits and changes nothing needlessly" (
  world: World,
  is_pinned: [[Bool; 3]; 4],
  next_wave: Offset?,
) {
  set_time_limit(120s)
  var contents = world.file().into_bytes()
  if next_wave is some(offset) {
    contents = with_next_wave(contents, world.quarter_text(offset))
  }

  programme = Frozen.of(programme_file.read(contents))
  first_open = max(next_wave else 0, 0)

  var given = NamedPlan { name: "Draft", plan: [] }
  for id, (office, application) in world.moves() {
    given.plan.push(world.waves[office][application])
    if is_pinned[office][application] { given.pins.add(id) }
  }

  answer = find_better(programme, given, small_effort)
  expect find_better(programme, given, small_effort) == answer
  plan = answer else given.plan
  var found = copy world
  for id, (office, application) in world.moves() {
    found = found.with_move(office, application, plan[id])
  }

  if answer is not none { expect found.score() < world.score() }
  for (office, application) in world.moves() {
    (before, after) = (world.waves[office][application], found.waves[office][application])
    is_free = not is_pinned[office][application] and before >= first_open
    if after != before {
      expect is_free and after >= first_open
      expect found.with_move(office, application, before).score() > found.score()
    }

    // It doesn't give up while a single move would help.
    if answer is none and is_free {
      for wave in first_open..wave_count {
        expect world.with_move(office, application, wave).score() >= world.score()
      }
    }
  }
}
