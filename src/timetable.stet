// What one office needs to know about the board's plan.
import printf
import unicode
import ./board { Board }
import ./quarter
import ./units { MoveId }
import ./wording

// This leaves room for a number and an extension in a file's name of 255 bytes.
const max_stem_bytes = 200

pub data Timetable { file_name: Text, text: Text }

pub fn for_every_office(board: Board, plan_title: Str) -> List<Timetable> {
  var timetables = List<Timetable>()
  for office, file_name in file_names(board.programme.offices.map(entry => entry.name)) {
    timetables.push(Timetable {
      file_name,
      text: lines(board, plan_title, office).join("\n") + "\n",
    })
  }

  timetables
}

// Each office gets a file of its own, even on a disk that ignores case.
fn file_names(offices: [Text]) -> List<Text> {
  claim result.size == offices.size
  claim every later in 0..result.size { not result[..later].has(result[later]) }

  var names = List<Text>()
  for office in offices {
    stem = file_stem(office)
    var name = "{stem}.txt", number = 1
    while names.has(name) {
      number += 1
      name = "{stem}-{number}.txt"
    }

    names.push(name)
  }

  names
}

// The office's name in lower case, with a hyphen for whatever isn't a letter or a digit.
fn file_stem(office: Str) -> Text {
  var stem = ""
  for char in unicode.name_key(office).chars {
    if unicode.is_letter(char) or unicode.is_digit(char) {
      stem.push_char(char)
    } else if not stem.ends_with("-") {
      stem.push('-')
    }
  }

  trimmed = stem.first_bytes(max_stem_bytes).trim_chars("-")
  if trimmed.is_empty() { "office" } else { trimmed }
}

pub fn lines(board: Board, plan_title: Str, office: Size) -> List<Text> {
  moves = board.programme.moves_of(office).sorted_by(move => board.current.plan[move])
  heading: List<Text> = [
    "Timetable for {board.programme.offices[office].name}",
    "Plan: {plan_title}",
  ]
  all = heading
    + section("Moves to the new software", move_lines(board, moves))
    + section("Temporary converters", converter_lines(board, office))
    + section("Old contracts", contract_lines(board, moves))
  all.map(line => printf.replace_control_chars(line))
}

fn section(title: Str, body: [Text]) -> List<Text> {
  heading: List<Text> = ["", title]
  heading + if body.is_empty() { ["  None"] } else { body.map(line => "  {line}") }
}

fn move_lines(board: Board, moves: [MoveId]) -> List<Text> {
  programme = board.programme
  var found = List<Text>()
  for move in moves {
    wave = board.current.plan[move]
    day = quarter.first_day(programme.wave_quarter(wave))
    people = wording.people(programme.moves[move].people)
    found.push("{day}  {programme.application_of(move).name}, {people} to train")
    if board.assessment.overfilled.has(wave) {
      load = "{board.assessment.booked[wave]} booked, room for {programme.places[wave]}"
      found.push("  ! {programme.wave_name(wave)} is overfilled: {load}")
    }

    if board.assessment.clashes.has(move) {
      found.push("  # This is a clash: {programme.wave_name(wave)} is a blackout for this office")
    }
  }

  found
}

fn converter_lines(board: Board, office: Size) -> List<Text> {
  programme = board.programme
  var gaps = List<(Size, Text)>()
  for converter in programme.converters {
    for link in converter.links {
      other = if programme.moves[link.first].office == office {
        link.second
      } else if programme.moves[link.second].office == office {
        link.first
      } else {
        continue
      }

      (from, until) = link.gap(board.current.plan)
      if from == until { continue }
      days = "{quarter.first_day(programme.wave_quarter(from))} to {programme.end_date(until - 1)}"
      purpose = "{programme.application_of(other).name} with {programme.office_name(other)}"
      gaps.push((from, "{days}  {converter.name}, for {purpose}"))
    }
  }

  // A programme may list a link twice.
  gaps.sort()
  gaps.dedup()
  gaps.map(((_, line)) => line)
}

fn contract_lines(board: Board, moves: [MoveId]) -> List<Text> {
  programme = board.programme
  var found = List<Text>()
  for id, charge in board.assessment.contracts {
    users = moves.filter(move => programme.application_of(move).contract == id)
    if users.is_empty() { continue }
    found.push("{programme.contracts[id].name} ends on {programme.end_date(charge.end)}")

    missed = charge.missed_end else continue
    for move in users.filter(user => charge.stragglers.has(user)) {
      application = programme.application_of(move).name
      found.push("  * This office's {application} keeps it past {programme.end_date(missed)}")
    }
  }

  found
}
