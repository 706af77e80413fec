import ./programme_file

test "neighboring waves are joined" {
  programme = programme_file.read(programme_file.sample)
  expect waves(programme, []) == ""
  expect waves(programme, [0, 1, 2, 5, 7, 8]) == "2027-Q3 to 2028-Q1, 2028-Q4, 2029-Q2 to 2029-Q3"
}
