// The register of the ranking's parts. An experiment can only name a registered part, since a
// misspelled one would pass for unrelated and share buckets with the real one.
import json { Json }
import server/http { Request, Response, SignedIn }
import server/verbs { Verbs }
import ./booking { Part }
import ./state { database, PartRecord }

pub fn add_routes(edit router: http.Router<Text>) { router.write("POST /parts", register) }

data NewPart is Json { name: Part }

fn register(caller: SignedIn<Text>, request: Request, new: NewPart) -> Response {
  database.write(request, caller, (state, tx) => {
    if state.parts.has(new.name) { return http.json_of(200, new) }
    state.parts.insert(new.name, PartRecord { added_by: tx.user_id })
    http.json_of(201, new)
  })
}
