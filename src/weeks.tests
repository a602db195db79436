fn monday_at(timestamp: Str) -> Text {
  "{monday(at(time.parse(timestamp) else panic("that's a timestamp")))}"
}

test "a week begins at midnight on Monday, in UTC" {
  expect monday_at("2027-01-03T23:59:59Z") == "2026-12-28"
  expect monday_at("2027-01-04T00:00:00Z") == "2027-01-04"
  expect monday_at("2027-01-04T00:30:00+01:00") == "2026-12-28"
  expect monday_at("1969-12-28T12:00:00Z") == "1969-12-22"
}
