// Edits to the text of a programme.json, such as the sample's.
import json { Json }

// The file's fields, without the program's limits on them, so that a test can write a mistake.
data File {
  first_wave: Text,
  next_wave: Text? = none,
  trainer_places: List<Int>,
  contracts: List<Contract>,
  converters: List<Converter> = [],
  applications: List<Application>,
  offices: List<Office>,
  links: List<Link>,
}

data Contract { name: Text, cost_per_quarter: Int, earliest_end: Text, term_quarters: Int }
data Converter { name: Text, cost_per_quarter: Int }
data Application { name: Text, contract: Text, converter: Text? = none }
data Link { offices: List<Text>, applications: List<Text> }

data Office {
  name: Text,
  short_name: Text? = none,
  people: Map<Text, Int>,
  blackouts: List<Text> = [],
}

File is Json { omits_defaults = true }
Application is Json { omits_defaults = true }
Office is Json { omits_defaults = true }

fn edited(contents: [u8], change: fn(edit File)) -> List<u8> {
  var file = json.decode_strict<File>(contents) catch e { panic("it isn't a programme: {e}") }
  change(edit file)
  json.encode(file).into_bytes()
}

fn File.find_office(self, name: Str) -> Size {
  @offices.find_where(office => office.name == name) else panic("there's no office named {name}")
}

pub fn with_first_wave(contents: [u8], when: Str) -> List<u8> {
  edited(contents, (edit file) => file.first_wave = when)
}

pub fn with_next_wave(contents: [u8], when: Str) -> List<u8> {
  edited(contents, (edit file) => file.next_wave = "{when}")
}

pub fn with_places(contents: [u8], places: List<Int>) -> List<u8> {
  edited(contents, (edit file) => file.trainer_places = places)
}

// Adds a wave after the last one.
pub fn with_added_wave(contents: [u8], places: Int = 600) -> List<u8> {
  edited(contents, (edit file) => file.trainer_places.push(places))
}

// Adds an office ahead of all the others. `people` has a number for each of its applications.
pub fn with_office_first(contents: [u8], name: Str, people: List<(Text, Int)>) -> List<u8> {
  office = Office { name, people: Map.of_pairs(people) }
  edited(contents, (edit file) => file.offices.insert(0, office))
}

pub fn with_office_last(contents: [u8], name: Str, people: List<(Text, Int)>) -> List<u8> {
  office = Office { name, people: Map.of_pairs(people) }
  edited(contents, (edit file) => file.offices.push(office))
}

// Takes out the office and its links.
pub fn without_office(contents: [u8], name: Str) -> List<u8> {
  edited(contents, (edit file) => {
    _ = file.offices.remove(file.find_office(name))
    file.links.retain(link => link.offices.all(linked => linked != name))
  })
}

pub fn with_people(contents: [u8], office: Str, application: Str, people: Int) -> List<u8> {
  edited(contents, (edit file) => {
    at = file.find_office(office)
    file.offices[at].people[application] = people
  })
}

pub fn with_short_name(contents: [u8], office: Str, short_name: Str) -> List<u8> {
  edited(contents, (edit file) => {
    at = file.find_office(office)
    file.offices[at].short_name = "{short_name}"
  })
}

pub fn with_blackouts(contents: [u8], office: Str, quarters: List<Text>) -> List<u8> {
  edited(contents, (edit file) => {
    at = file.find_office(office)
    file.offices[at].blackouts = quarters
  })
}

pub fn without_links(contents: [u8]) -> List<u8> {
  edited(contents, (edit file) => file.links.clear())
}

// Takes out the list of converters, and each application's.
pub fn without_converters(contents: [u8]) -> List<u8> {
  edited(contents, (edit file) => {
    file.converters.clear()
    for edit application in file.applications { application.converter = none }
  })
}
