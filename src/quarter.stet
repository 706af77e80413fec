// Quarters of the calendar year, and how they're written.

// A quarter, counted from the first one of the year 0, so that adding 1 gives the next.
pub type Quarter = Int where it >= 0

// The latest quarter that `parse` can read.
pub const latest: Quarter = 9999 * 4 + 3

const first_days = ["1 Jan", "1 Apr", "1 Jul", "1 Oct"]
const last_days = ["31 Mar", "30 Jun", "30 Sep", "31 Dec"]

// Reads a quarter such as 2027-Q3.
pub fn parse(text: Str) -> Quarter? {
  (digits, some(rest)) = text.cut_text("-Q") else return none
  if digits.size != 4 or rest.size != 1 { return none }
  number = try rest.parse_digits(10)
  if not 1 <= number <= 4 { return none }
  Quarter.of((try digits.parse_digits(10)) * 4 + number - 1)
}

// What to say of a text that `parse` can't read.
pub fn complaint(text: Str) -> Text { "\"{text}\" isn't a quarter such as 2027-Q3" }

pub fn year(quarter: Quarter) -> Text { (quarter / 4).zero_pad(4) }

// The quarter without its year, such as Q3.
pub fn short_name(quarter: Quarter) -> Text { "Q{quarter % 4 + 1}" }

pub fn name(quarter: Quarter) -> Text { "{year(quarter)}-{short_name(quarter)}" }

pub fn first_day(quarter: Quarter) -> Text { "{first_days[quarter % 4]} {year(quarter)}" }

pub fn last_day(quarter: Quarter) -> Text { "{last_days[quarter % 4]} {year(quarter)}" }

// A saved plan goes by these names.
pub proof fn reads_back(quarter: Quarter) {
  require quarter <= latest

  claim parse(name(quarter)) == quarter
}
