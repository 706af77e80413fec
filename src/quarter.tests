test "a quarter has a name, a first day and a last day" {
  quarter = parse("2027-Q4") else panic("that's a quarter")
  expect first_day(quarter) == "1 Oct 2027" and last_day(quarter) == "31 Dec 2027"
  expect name(quarter + 1) == "2028-Q1" and last_day(quarter + 1) == "31 Mar 2028"
}

test "anything else isn't a quarter" {
  expect parse(each("", "2027", "2027-Q0", "2027-Q5", "2027-Q11", "27-Q1", "-027-Q1")) is none
}

test "every quarter of a four-digit year reads back" {
  for quarter in 0..40_000 { expect parse(name(quarter)) == quarter }
}
