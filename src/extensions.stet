// The routes by which a reviewer previews an extension, and makes it.
import error
import json { Json }
import url
import server/http { Later, Request, Response }
import server/verbs { Verbs }
import ./access { Reviewer }
import ./booking { RunWeeks }
import ./extending { ExtensionRequest }
import ./extension_views { ExtensionView }
import ./replanning
import ./state { database }
import ./weeks

pub fn add_routes(edit router: http.Router<Text>) {
  router.with(replanning.options, group => {
    group.read("GET /experiments/:id/extension", preview)
    group.write("POST /experiments/:id/extension", extend)
  })
}

data PreviewQuery is http.Query { weeks: RunWeeks, push: Bool = true }

fn preview(_: Reviewer, request: Request, id: Str, unread: Later<PreviewQuery>) -> ExtensionView {
  allow_only_params(request, ["weeks", "push"])
  query = unread.read()
  wanted = ExtensionRequest { id, extra: query.weeks, may_push: query.push }
  this_week = weeks.at(Clock.now())
  database.read(request, state => {
    extension_views.of_extension(state, wanted.preview(state, this_week))
  })
}

data ExtensionBody is Json { weeks: RunWeeks, push: Bool = true, digest: Text? = none }

fn extend(reviewer: Reviewer, request: Request, id: Str, unread: Later<ExtensionBody>) -> Response {
  allow_only_params(request, [])
  body = unread.read()
  wanted = ExtensionRequest { id, extra: body.weeks, may_push: body.push }
  replanning.plan_and_save(
    request,
    reviewer.caller,
    check: (state, this_week) => { _ = wanted.extended(state, this_week) },
    plan: (state, this_week) => wanted.plan(state, this_week),
    save: (state, tx, plan) => {
      http.json_of(200, wanted.carry_out(edit state, weeks.at(tx.now), plan, body.digest))
    },
  )
}

// The server library skips a query parameter that a route doesn't read. Here it may have been meant
// to turn pushing off, and moves can't be undone.
fn allow_only_params(request: Request, names: [Str]) {
  (_, query) = request.target().cut('?')
  for param in url.parse_query(query else return) {
    if names.has(param.name) { continue }
    unknown = error.bad_request("isn't a known query parameter", code: "unknown_name")
    fail error.with_field(unknown, param.name)
  }
}
