// What the scenes read from replies, and expect of them.
import server/scenarios { Reply }
import ./calls { path_of }
import ./dates { monday }
import ./team { log_in }

pub fn expect_refusal(reply: Reply, status: Int, code: Str) {
  expect reply.status() == status and reply.text_at("error") == code
}

pub fn expect_bad_field(reply: Reply, code: Str, field: Str) {
  expect_refusal(reply, 400, code)
  expect reply.text_at("field") == field
}

pub fn weeks_of(experiment: Reply) -> (Text, Int) {
  (experiment.text_at("booking.starts_on"), experiment.int_at("booking.weeks"))
}

pub fn delays_of(extension: Reply) -> (Int, Int) {
  (extension.int_at("delayed"), extension.int_at("worst_delay_weeks"))
}

// Whether an experiment now shows that it has slipped this far, and last for the test `by`.
pub fn has_slipped(booked: Reply, weeks: Int, by: Reply?) -> Bool {
  shown = log_in("root").get(path_of(booked))
  shown.int_at("slipped_weeks") == weeks
    and shown.json_at("slipped_by") == (by.map(cause => cause.json_at("id")) else "null")
}

// Each of `moves` is an experiment, the week that it goes to, and the one that it moves because of.
pub fn expect_moves(extension: Reply, moves: [(Reply, Int?, Reply)]) {
  expect extension.int_at("moves.size") == moves.size
  for index, (booked, week, cause) in moves {
    expect extension.text_at("moves.{index}.id") == booked.text_at("id")
    expect extension.text_at("moves.{index}.because_of") == cause.text_at("id")
    if week is some(first) {
      expect extension.text_at("moves.{index}.to.starts_on") == monday(first)
    } else {
      expect extension.json_at("moves.{index}.to") == "null"
    }
  }
}
