import tasks

// Plans for a second, and fails as the store does if the time is up. Otherwise its plan is
// outdated.
fn never_current() -> Response {
  if tasks.sleep(1s) is not :woke { fail error.unavailable("it ran out of time") }
  fail Outdated {}
}

test "a request that's held off until its time is up says that the calendar kept changing" {
  expect tasks.limit_waits(120s, () => until_current(never_current)) fails e
    and e.status == 503
    and e.public_message() == "the calendar kept changing, so nothing was saved"
}

test "a request whose first plan takes all of its time doesn't blame the calendar" {
  expect tasks.limit_waits(500ms, () => until_current(never_current)) fails e
    and e.public_message() == "it can't be done now"
}
