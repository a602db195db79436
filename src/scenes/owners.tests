// What the four ways to change someone's test have in common.
import server/scenarios
import ./helpers/calendars { with_busy_calendar }
import ./helpers/calls { book, path_of }
import ./helpers/replies { expect_bad_field, expect_refusal }
import ./helpers/team { hire }

with scenarios

// Each is a method, the end of its path, its body and how a refusal describes it.
const edits: List<(Text, Text, Text, Text)> = [
  ("DELETE", "", "", "cancel an experiment"),
  ("POST", "/stop", "", "stop an experiment"),
  ("PUT", "/deadline", `{"finish_by":null}`, "change an experiment's deadline"),
  ("POST", "/parts", `{"name":"spelling"}`, "add a part to an experiment"),
]

test "another engineer is told what only the owner or a reviewer can do, if the test exists" {
  with_busy_calendar(() => {
    (a, bo) = (book(hire("ann", "engineer"), "links", 400_000), hire("bo", "engineer"))
    for (method, ending, body, action) in edits {
      refused = bo.call(method, "{path_of(a)}{ending}", body)
      expect_refusal(refused, 403, "forbidden")
      expect refused.text_at("message") == "only its owner or a reviewer can {action}"
      expect_refusal(bo.call(method, "/experiments/nothing{ending}", body), 404, "not_found")
    }
  })
}

test "a missing deadline or part is refused before the test and its owner are looked at" {
  with_busy_calendar(() => {
    (a, bo) = (book(hire("ann", "engineer"), "links", 400_000), hire("bo", "engineer"))
    for path in [path_of(a), "/experiments/nothing"] {
      expect_bad_field(bo.put("{path}/deadline", `{}`), "bad_request", "finish_by")
      expect_bad_field(bo.post("{path}/parts", `{}`), "bad_request", "name")
    }
  })
}
