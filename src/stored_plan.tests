import ./programme_file { sample }
import ./tests/helpers/programmes { with_first_wave, with_office_first }

fn stored_first_plan() -> StoredPlan {
  programme = programme_file.read(sample)
  StoredPlan(programme, NamedPlan { name: "First", plan: programme.first_plan() })
}

test "a plan comes back from its file as it was" (name: Text, picks: [u8; 21], pinned: List<u8>) {
  programme = programme_file.read(sample)
  pins = Set.of(pinned.map(pick => Size(pick % 21)))
  named = NamedPlan { name, plan: picks.map(pick => Size(pick % 12)), pins }
  file = json.encode(StoredPlan(programme, named))
  expect json.decode_saved<StoredPlan>(file).restore(programme) == Restored { named, adjusted: 0 }
}

test "a new office starts in the last wave, and the others stay where they were" {
  larger = programme_file.read(with_office_first(sample, "Mint", [("Mail", 5)]))
  restored = stored_first_plan().restore(larger)
  expect restored.adjusted == 1 and restored.named.plan[..4] == [11, 0, 0, 1]
}

test "a plan keeps its calendar quarters when the first wave changes" {
  earlier = stored_first_plan().restore(programme_file.read(with_first_wave(sample, "2027-Q2")))
  expect earlier.adjusted == 0 and earlier.named.plan[..4] == [1, 1, 2, 3]

  later = stored_first_plan().restore(programme_file.read(with_first_wave(sample, "2027-Q4")))
  expect later.adjusted == 3 and later.named.plan[..4] == [0, 0, 0, 1]
}
