test "a file is named for its minute, in UTC" {
  expect file_name(0) == "1970-01-01T0000Z.csv"
  expect file_name(365 * 24 * 60 - 1) == "1970-12-31T2359Z.csv"
}
