// Runs for two weeks, and then rests for one.
fn booked(part: Part, take treatment: Group, start: Week = 10) -> Booking {
  Booking { parts: [part], treatment, start, weeks: 2, rest_weeks: 1 }
}

expect booked("links", [0, 3, 8]).comparison() == [1, 2, 9]

test "a group can't be empty, repeat a bucket or treat both twins" {
  expect Group.of([]) is none and Group.of([2, 2]) is none and Group.of([2, 3]) is none
}

test "the same part keeps off both groups until their rest is over" {
  first = booked("links", [0, 2])
  expect are_compatible(first, booked("links", [4]))
  expect not are_compatible(first, booked("links", [0, 3]))

  bucket: Bucket = each(0, 1)
  expect not are_compatible(first, booked("links", [bucket], each(8, 10, 12)))
  expect are_compatible(first, booked("links", [bucket], each(7, 13)))
}

test "one part in common is enough to keep two experiments apart" {
  both = Booking { ..booked("links", [0, 2]), parts: ["links", "spelling"] }
  expect not are_compatible(both, booked("spelling", [0, 3]))
}

test "unrelated experiments overlap only evenly, even in a rest" {
  (first, start) = (booked("links", [0, 2]), each(10, 12))
  expect are_compatible(first, booked("spelling", [0, 3], start))
  expect are_compatible(first, booked("spelling", [1, 2, 4], start))
  expect not are_compatible(first, booked("spelling", [0], start))

  // These cover all of the first one's buckets, but treat only one of its groups.
  expect not are_compatible(first, booked("spelling", [0, 2], start))
  expect not are_compatible(first, booked("spelling", [1, 3], start))
}
