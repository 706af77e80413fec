// Opens folders that the model has written, and compares what the screens show with its answers.
import system { FakeDisk }
import ./app { App, Screen }
import ./model { History, Pick, Waves, World, wave_count }
import ./tests/helpers/programmes { with_next_wave }
import ./tests/helpers/sessions { set_programme, type_into }
import ./tests/helpers/console { down, left, line, right }

// Every wave and every row fits on a terminal of this size, and a cell is this wide.
const roomy = (120, 50)
const cell_width = 9

type Rivals = List<Waves> where 1 <= it.size <= 3

with Fs, Disk, FileInfo, FileControl = FakeDisk.new()

// The world's plan is the draft, and the rivals are saved as p0, p1 and so on.
fn open(world: World, rivals: [Waves] = []) -> App {
  plans =
    List.filled_by(rivals.size, at => World { ..world, waves: rivals[at] }.stored_plan("p{at}"))
  set_programme(world.file())
  Fs.files["state/draft.json"] = world.stored_plan("Draft").into_bytes()
  Fs.files["state/plans.json"] = "\{\"plans\": [{plans.join(",")}]}".into_bytes()
  App.open("state")
}

fn cells(cell: fn(Int) -> Text) -> Text { List.filled_by(wave_count, wave => cell(wave)).join(" ") }

fn short_name(world: World, wave: Int) -> Text { world.quarter_text(wave)[2..].replace("-", "") }

fn mark(history: History, wave: Int) -> Str {
  if history.overfilled.has(wave) { "!" } else { "" }
}

fn signed(change: Int, digits: Str) -> Text {
  if change == 0 { "same" } else if change > 0 { "+{digits}" } else { "-{digits}" }
}

fn difference(change: Int) -> Text { signed(change, change.abs().with_commas()) }

// Names the waves, and leaves out those that have a neighbor on both sides.
fn spans(world: World, waves: [Int]) -> Text {
  var text = ""
  for wave in waves {
    if not waves.has(wave - 1) {
      text += "{if text.is_empty() { "" } else { ", " }}{world.quarter_text(wave)}"
    } else if not waves.has(wave + 1) {
      text += " to {world.quarter_text(wave)}"
    }
  }

  text
}

// Names each clash, in the order of the board's rows.
fn clash_names(world: World, history: History) -> List<Text> {
  world.moves().filter(move => history.clashes.has(move)).map(((office, application)) => {
    "o{office} / a{application} in {world.quarter_text(world.waves[office][application])}"
  })
}

fn clash_summary(names: [Text]) -> Text? {
  match names {
    [] => none
    [only] => "# 1 clash with a blackout: {only}"
    [first, ..] => "# {names.size} clashes with blackouts, first {first}"
  }
}

test "every screen has the model's total, clashes and overfilled waves" (world: World) {
  history = world.live_through()
  (contracts, converters) = (history.contract_costs.sum(), history.converter_costs.sum())
  parts = "contracts {contracts.with_commas()} + converters {converters.with_commas()}"
  count = history.overfilled.size
  banner: Text = if count == 0 {
    "Every wave is within the trainers' capacity."
  } else {
    "! {count.with_noun("wave", "waves")} overfilled: {spans(world, history.overfilled)}"
  }

  var app = open(world)
  for screen in Screen.all {
    lines = type_into(edit app, "{screen.key}").lines().map(each_line => "{each_line.trim()}")
    expect lines[1] == "Draft (draft)  Total {history.total.with_commas()} = {parts}"
    if clash_summary(clash_names(world, history)) is some(summary) {
      expect lines[2] == summary and lines[3] == banner
    } else {
      expect lines[2] == banner
    }
  }
}

test "the board has the model's bookings, marks and costs of moving" (world: World, pick: u8) {
  history = world.live_through()
  selected = Int(pick) % world.moves().size
  var app = open(world)
  screen = type_into(edit app, down.repeat(selected), roomy)

  expect line(screen, "Wave")
    == "Wave {cells(wave => mark(history, wave) + short_name(world, wave))}"
  expect line(screen, "Trainers") == "Trainers' places {cells(wave => "{world.places[wave]}")}"
  expect line(screen, "People")
    == "People booked {cells(wave => "{mark(history, wave)}{history.booked[wave]}")}"

  for (office, application) in world.moves() {
    wave = world.waves[office][application]
    star = if history.is_straggler(office, application) { "*" } else { "" }
    cell = "{mark(history, wave)}{star}{world.staff[office].people[application]}"
    (before, after) =
      ("─".repeat(cell_width * wave), "·".repeat(cell_width * (wave_count - 1 - wave)))
    label = "o{office} a{application}"
    clash = if history.clashes.has((office, application)) { " #" } else { "" }
    expect line(screen, label) == "{label}{clash} {before} {cell}{after}".replace("  ", " ")
  }

  (office, application) = world.moves()[selected]
  costs = cells(wave => {
    if wave == world.waves[office][application] { return "here" }
    change = world.cost_of_moving(office, application, wave)
    signed(change, "{change.abs()}")
  })

  expect line(screen, "Cost of") == "Cost of moving it {costs}"
}

test "the contracts and the converters are listed with the model's charges" (world: World) {
  history = world.live_through()
  var app = open(world)
  contracts = type_into(edit app, "2", roomy)
  converters = type_into(edit app, "3", roomy)
  for id, lease in world.leases {
    end = world.last_day(history.ends[id] else panic("it has ended"))
    (stragglers, cost) = (history.stragglers[id].size, history.contract_costs[id].with_commas())
    expect line(contracts, "k{id}") == "k{id} {lease.cost} {end} {stragglers} {cost}"
  }

  for id, price in world.converter_costs {
    (quarters, cost) =
      (history.runs[id].count(runs => runs), history.converter_costs[id].with_commas())
    expect line(converters, "c{id}") == "c{id} {price} {quarters} {cost}"
  }
}

test "the board's bars cover just the quarters that the model pays for" (world: World) {
  history = world.live_through()
  var app = open(world)
  screen = type_into(edit app, "", roomy)
  for id in 0..2 {
    end = history.ends[id] else panic("it has ended")
    paid = "━".repeat(cell_width * wave_count)
    bar = if end < wave_count { "━".repeat(cell_width * (end + 1) - 3) + "end" } else { paid }
    expect line(screen, "k{id}") == "k{id} {short_name(world, end)} {bar}"

    quarters = history.runs[id].count(runs => runs).with_noun("qtr", "qtrs")
    bars = history.runs[id].map(runs => (if runs { "═" } else { " " }).repeat(cell_width)).join("")
    expect screen.lines()
      .any(row => row.starts_with("c{id}") and row.trim().ends_with("{quarters} {bars}".trim()))
  }
}

test "a contract's screen names the model's stragglers, and what they cost" (
  world: World,
  id: Pick,
) {
  history = world.live_through()
  var app = open(world)
  screen = type_into(edit app, "2{down.repeat(id)}", roomy)

  // The top of the screen names the first clash too.
  expect screen.count(" / ") == history.stragglers[id].size + min(history.clashes.size, 1)
  (some(end), some(renewal)) = (history.ends[id], history.renewals[id]) else {
    expect screen.contains("nobody is holding it up")
    return
  }

  saving = ((end - renewal) * world.leases[id].cost).with_commas()
  expect screen.contains("Ending it on {world.last_day(renewal)} would save {saving}.")
  expect screen.contains("have to move by {world.quarter_text(renewal)}:")
  for (office, application) in history.stragglers[id] {
    when = world.quarter_text(world.waves[office][application])
    expect screen.contains("{when}  o{office} / a{application},")
  }
}

// The screen's rows, without those that say what an earlier end would take.
fn all_but_advice(screen: Str) -> List<Text> {
  screen.lines()
    .filter(
      row => not row.contains("stragglers")
        and not row.contains("would save")
        and not row.contains("has passed")
    )
    .map(row => "{row}")
}

test "a contract's screen gives advice just while there's time to follow it" (world: World) {
  set_time_limit(120s)
  id = each(0, 1)
  var app = open(world)
  timeless = type_into(edit app, "2{down.repeat(id)}", roomy)
  for next_wave in -1..=wave_count {
    set_programme(with_next_wave(world.file(), world.quarter_text(next_wave)))
    app = App.open("state")
    screen = type_into(edit app, "2{down.repeat(id)}", roomy)
    if world.live_through().renewals[id] is some(renewal) and renewal < next_wave {
      expect screen.contains("{world.last_day(renewal)} has passed")
      expect not screen.contains("would save") and not screen.contains("to move")
      expect all_but_advice(screen) == all_but_advice(timeless)
    } else {
      expect screen == timeless
    }
  }
}

test "the comparison ranks the plans, and marks each one's own overfilled waves and clashes" (
  world: World,
  rivals: Rivals,
) {
  on_board = world.live_through()
  histories = rivals.map(waves => World { ..world, waves }.live_through())
  ranked = List.filled_by(rivals.size, at => at).sorted_by(at => (histories[at].total, at))

  first_row = if on_board.clashes.is_empty() { 4 } else { 5 }
  var app = open(world, rivals)
  for rank, at in ranked {
    history = histories[at]
    count = history.overfilled.size
    clashes = clash_names(World { ..world, waves: rivals[at] }, history)
    marks = "!".repeat(min(count, 1)) + "#".repeat(min(clashes.size, 1))
    totals = "{history.total.with_commas()} {difference(history.total - on_board.total)}"
    waves: Text = if count > 0 { count.with_noun("wave", "waves") } else { "none" }
    clash_count: Text = if clashes.size > 0 {
      "{clashes.size}"
    } else if histories.any(other => other.clashes.size > 0) {
      "none"
    } else {
      ""
    }

    screen = type_into(edit app, if rank == 0 { "4" } else { down }, roomy)
    expect screen.lines()[first_row + rank].words().list().join(" ")
      == "{marks} p{at} {totals} {waves} {clash_count}".trim()
    expect screen.contains("╭ p{at} ")
    if count > 0 {
      expect line(screen, "│ !") == "│ ! Overfilled: {spans(world, history.overfilled)} │"
    } else {
      expect not screen.contains("! Overfilled")
    }

    expect screen.count("│ #") == clashes.size
    if clash_summary(clashes) is some(summary) {
      expect line(screen, "│ #") == "│ {summary} │"
      for name in clashes[1..] { expect screen.contains("│ # Also {name} ") }
    }

    for id in 0..2 {
      end = world.last_day(history.ends[id] else panic("it has ended"))
      cost = history.contract_costs[id]
      change = difference(cost - on_board.contract_costs[id])
      expect line(screen, "│ k{id}") == "│ k{id} ends {end} {cost.with_commas()} {change} │"
    }

    for id in 0..2 {
      quarters = history.runs[id].count(runs => runs).with_noun("quarter", "quarters")
      cost = history.converter_costs[id]
      change = difference(cost - on_board.converter_costs[id])
      expect line(screen, "│ c{id}") == "│ c{id} runs {quarters} {cost.with_commas()} {change} │"
    }
  }
}

test "after any edit to the programme, the title says how the board differs from its saved plan" (
  world: World,
  other: World,
) {
  set_time_limit(120s)
  earlier = each(
    world,
    World { ..world, first_season: other.first_season },
    World { ..world, staff: other.staff },
    other,
  )

  set_programme(world.file())
  Fs.files["state/draft.json"] = earlier.stored_plan("Agreed").into_bytes()
  Fs.files["state/plans.json"] = "\{\"plans\": [{earlier.stored_plan("Agreed")}]}".into_bytes()
  var app = App.open("state")
  screen = type_into(edit app, "{each("", left, right)}5w")

  on_board = app.board.current.plan.map(wave => Int(wave))
  agreed = world.moves().map(((office, application)) => earlier.wave_in(world, office, application))
  title = if agreed == on_board.map(wave => some(wave)) {
    "Agreed"
  } else if agreed.map(wave => (wave else wave_count).clamp(0, wave_count - 1)) == on_board {
    "Agreed (adjusted)"
  } else {
    "Agreed (draft)"
  }

  expect screen.lines()[1].starts_with("{title}  Total")
  for office in 0..4 {
    expect Fs.files["state/timetables/o{office}.txt"].utf8_lossy().lines()[1] == "Plan: {title}"
  }
}
