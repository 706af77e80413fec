// The folder that holds a programme, and everything that's saved about it.
import io
import json { Json }
import unicode
import ./programme { Programme }
import ./programme_file
import ./quarter
import ./stored_plan { StoredPlan }
import ./timetable { Timetable }

pub data Problem { message: Text }

data PlansFile { plans: List<StoredPlan> }

PlansFile is Json { is_saved = true }

// Makes the folder if it's missing. It never replaces a programme.
pub fn add_sample(folder: Path) {
  {
    io.make_folders(folder)
    io.save_new("{folder}/programme.json", programme_file.sample)
  } catch e {
    fail Problem { message: "can't write the sample: {e}" }
  }
}

// Keeps out a second board, whose saves would overwrite this one's, until the result is dropped.
pub fn lock(folder: Path) -> io.Lock {
  io.lock("{folder}/", 0s) catch e {
    if e.reason is :busy {
      fail Problem { message: "that folder is already open on another board" }
    }

    fail unreadable_programme(e)
  }
}

fn unreadable_programme(e: io.Error) -> Problem {
  hint = if e.reason is :missing { " (--sample writes one to start from)" } else { "" }
  Problem { message: "{e}{hint}" }
}

pub fn read_programme(folder: Path) -> Programme {
  contents = io.read("{folder}/programme.json") catch e { fail unreadable_programme(e) }
  programme_file.read(contents) catch mistake {
    fail Problem { message: "programme.json: {mistake.message}" }
  }
}

// A board that crashed may have put a file in place without syncing its name. This finishes that
// save, so that a power cut can't take back what the next board has shown as saved.
pub fn finish_saves(folder: Path) {
  claim never uses files except [io.sync_parent]

  io.sync_parent("{folder}/plans.json") catch e { fail Problem { message: "can't sync {e}" } }
}

pub fn read_draft(folder: Path) -> StoredPlan? {
  claim if succeeds and result is some(found) { found.has_only_quarters() }

  draft = try read_saved<StoredPlan>(folder, "draft.json")
  check_quarters("draft.json", draft)
  draft
}

pub fn save_draft(folder: Path, draft: StoredPlan) {
  claim never uses files except [save]
  claim before save(_, name, text) { name == "draft.json" and text == file_text(draft) }

  save(folder, "draft.json", file_text(draft))
}

pub fn read_plans(folder: Path) -> List<StoredPlan> {
  claim if succeeds {
    every plan in result { plan.has_only_quarters() }
  }

  file = read_saved<PlansFile>(folder, "plans.json") else return []
  for plan in file.plans { check_quarters("plans.json", plan) }

  file.plans
}

pub fn save_plans(folder: Path, take plans: List<StoredPlan>) {
  claim never uses files except [save]
  claim before save(_, name, text) {
    name == "plans.json" and text == file_text(PlansFile { plans: old plans })
  }

  claim if succeeds { save returned _ }

  save(folder, "plans.json", file_text(PlansFile { plans }))
}

pub fn save_timetables(folder: Path, timetables: [Timetable]) {
  // It removes nothing, since it can't tell an old timetable from a file of the planner's.
  claim never uses files except [io.make_folders, io.save]

  {
    io.make_folders("{folder}/timetables")
    for timetable in timetables {
      io.save("{folder}/timetables/{timetable.file_name}", timetable.text)
    }
  } catch e {
    fail Problem { message: "can't save {e}" }
  }
}

// Names the .txt files that are beside these timetables, in alphabetical order.
pub fn files_beside(folder: Path, timetables: [Timetable]) -> List<Text> {
  entries = io.list("{folder}/timetables") catch e { fail Problem { message: "{e}" } }
  var others = Set.of(entries.filter(entry => entry.stat.kind != :folder).map(entry => entry.name))
  for timetable in timetables {
    if others.swap_remove(timetable.file_name) { continue }

    // A disk that ignores case lists it as the file that it replaced was spelled.
    others.retain(name => unicode.name_key(name) != unicode.name_key(timetable.file_name))
  }

  others.keys()
    .filter(name => name.ends_with(".txt"))
    .sorted_by(name => (alphabetical_key(name), name))
}

// The name without its capitals and accents, which would put Zoo and éclair after finance.
fn alphabetical_key(name: Str) -> List<Char> {
  unicode.nfd(unicode.lower(name))
    .char_list()
    .filter(char => unicode.category(char) != :nonspacing_mark)
}

// A file that's damaged is a failure and not an empty one, or the next save would erase it.
fn read_saved<T: Json + Owned>(folder: Path, name: Str) -> T? {
  contents = io.read("{folder}/{name}") catch e {
    if e.reason is :missing { return none }
    fail Problem { message: "{e}" }
  }

  json.decode_saved<T>(contents) catch e { fail Problem { message: "{name} is damaged: {e}" } }
}

fn check_quarters(file_name: Str, plan: StoredPlan) {
  claim succeeds == plan.has_only_quarters()

  for _, applications in plan.offices {
    for _, when in applications {
      if quarter.parse(when) is none {
        fail Problem { message: "{file_name} is damaged: {quarter.complaint(when)}" }
      }
    }
  }
}

fn save(folder: Path, name: Str, text: Str) {
  // The file is replaced whole or not at all, and it's on the disk before anyone is told so.
  claim never uses files except [io.save]
  claim if succeeds {
    any io.save(_, written, durable) returned _ { written == text and durable }
  }

  io.save("{folder}/{name}", text) catch e { fail Problem { message: "can't save {e}" } }
}

fn file_text<T: Json>(value: T) -> Text { json.pretty(json.encode(value)) + "\n" }

// Whatever their names hold, the draft and the plans are read from their text as they were.
pub proof fn files_read_back(draft: StoredPlan, plans: List<StoredPlan>) {
  claim json.decode_saved<StoredPlan>(file_text(draft)) == draft
  claim json.decode_saved<PlansFile>(file_text(PlansFile { plans })).plans == plans
}
