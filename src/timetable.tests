import ./board { NamedPlan }
import ./model { History, World, board_of, wave_count }
import ./programme_file
import ./tests/helpers/programmes { with_office_first }

fn board_for(contents: [u8]) -> Board {
  programme = programme_file.read(contents)
  Board(programme, NamedPlan { name: "Steady", plan: programme.first_plan() })
}

test "a timetable has an office's moves, converters and contracts" {
  var board = board_for(programme_file.sample)
  board.move_to([8], 3)
  timetable = for_every_office(board, "Steady")[3]
  expect timetable.file_name == "police.txt"
  expect timetable.text == """
    Timetable for Police
    Plan: Steady

    Moves to the new software
      1 Apr 2028  Mail, 420 people to train
        ! 2028-Q2 is overfilled: 1000 booked, room for 600
      1 Jan 2029  Documents, 250 people to train
      1 Apr 2029  Case files, 380 people to train

    Temporary converters
      1 Apr 2028 to 31 Dec 2028  Format converter, for Documents with Courts
      1 Apr 2028 to 31 Mar 2029  Mail gateway, for Mail with Transport
      1 Jul 2028 to 31 Mar 2029  Case file bridge, for Case files with Courts

    Old contracts
      PostRoom mail ends on 30 Jun 2030
      DeskWriter suite ends on 31 Dec 2029
        * This office's Documents keeps it past 31 Dec 2028
      CaseVault hosting ends on 30 Sep 2029
        * This office's Case files keeps it past 31 Mar 2029

    """
}

test "an office with nothing to move still gets a timetable" {
  board = board_for(with_office_first(programme_file.sample, "Mint", []))
  expect lines(board, "Steady", 0).count(line => line == "  None") == 3
}

test "a name can't choose another folder, or another office's file" {
  offices: List<Text> = ["../Tax", "TAX", "tax 2", "Santé & Aide", "..", "x".repeat(300)]
  expected: List<Text> = ["tax.txt", "tax-2.txt", "tax-2-2.txt", "santé-aide.txt", "office.txt"]
  expect file_names(offices) == expected + ["{"x".repeat(200)}.txt"]
}

test "a name can't put control characters in a timetable" {
  board = board_for(programme_file.sample.replace("Treasury", `Trea\u001b\nsury`))
  expect lines(board, "Steady", 0)[0] == "Timetable for Trea\u{fffd}\u{fffd}sury"
}

fn expected_moves(world: World, history: History, office: Int) -> List<Text> {
  var found = List<Text>()
  for now in 0..wave_count {
    for app in world.apps_of(office) {
      if world.waves[office][app] != now { continue }
      count = world.staff[office].people[app]
      noun = if count == 1 { "person" } else { "people" }
      found.push("{world.first_day(now)}  a{app}, {count} {noun} to train")
      if history.booked[now] > world.places[now] {
        load = "{history.booked[now]} booked, room for {world.places[now]}"
        found.push("  ! {world.quarter_text(now)} is overfilled: {load}")
      }

      if history.clashes.has((office, app)) {
        found.push("  # This is a clash: {world.quarter_text(now)} is a blackout for this office")
      }
    }
  }

  found
}

fn expected_converters(world: World, office: Int) -> List<Text> {
  var found = Set<(Int, Text)>()
  for link in world.links() {
    if link.first != office and link.second != office { continue }
    other = link.first + link.second - office
    for app in link.apps {
      differing = List.filled_by(wave_count, now => Int(now)).filter(now => {
        (world.waves[office][app] <= now) != (world.waves[other][app] <= now)
      })

      (some(first), some(last)) = (differing.first(), differing.last()) else continue
      converter = world.software[app].converter else panic("it's linked")
      days = "{world.first_day(first)} to {world.last_day(last)}"
      found.add((first, "{days}  c{converter}, for a{app} with o{other}"))
    }
  }

  found.keys().sorted().map(((_, line)) => line)
}

fn expected_contracts(world: World, history: History, office: Int) -> List<Text> {
  var found = List<Text>()
  for id in 0..2 {
    apps = world.apps_of(office).filter(app => world.software[app].contract == id)
    if apps.is_empty() { continue }
    found.push("k{id} ends on {world.last_day(history.ends[id] else panic("it has ended"))}")
    for app in apps.sorted_by(each_app => world.waves[office][each_app]) {
      if not history.is_straggler(office, app) { continue }
      renewal = history.renewals[id] else panic("it has a straggler")
      found.push("  * This office's a{app} keeps it past {world.last_day(renewal)}")
    }
  }

  found
}

fn indented(body: [Text]) -> Text {
  if body.is_empty() { "  None" } else { "  " + body.join("\n  ") }
}

test "every date and every mark in every timetable matches the model" (world: World) {
  history = world.live_through()
  timetables = for_every_office(board_of(world), "Steady")
  expect timetables.map(timetable => timetable.file_name)
    == ["o0.txt", "o1.txt", "o2.txt", "o3.txt"]
  for office, timetable in timetables {
    expect timetable.text == """
      Timetable for o{office}
      Plan: Steady

      Moves to the new software
      {indented(expected_moves(world, history, office))}

      Temporary converters
      {indented(expected_converters(world, office))}

      Old contracts
      {indented(expected_contracts(world, history, office))}

      """
  }
}
