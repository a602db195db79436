// The register of the ranking's parts. An experiment can only name a registered part, since a
// misspelled one would pass for unrelated and share buckets with the real one.
import json { Json }
import server/http { Request, Response }
import server/verbs { Verbs }
import ./access { Engineer, Reviewer }
import ./booking { Part }
import ./state { database, PartRecord }

pub fn add_routes(edit router: http.Router<Text>) {
  router.read("GET /parts", list)
  router.write("POST /parts", register)
}

data RegisteredParts is Json { parts: List<Text> }

fn list(_: Engineer, request: Request) -> RegisteredParts {
  database.read(request, state => RegisteredParts { parts: state.parts.all().keys() })
}

data NewPart is Json { name: Part }

fn register(reviewer: Reviewer, request: Request, new: NewPart) -> Response {
  database.write(request, reviewer.caller, (state, tx) => {
    if state.parts.has(new.name) { return http.json_of(200, new) }
    state.parts.insert(new.name, PartRecord { added_by: tx.user_id })
    http.json_of(201, new)
  })
}
