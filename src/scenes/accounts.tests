// Roles, passwords and sessions.
import json
import tasks
import server/scenarios { Reply, anonymous, as_user, day, kill, move_clock, start }
import ./helpers/calendars { with_busy_calendar, with_quiet_calendar, with_server }
import ./helpers/calls { book }
import ./helpers/replies { expect_refusal }
import ./helpers/team { change_password, hire, join, log_in, set_role }

with scenarios

fn member(id: Str, name: Str, role: Str) -> Text {
  json.object().put("id", id).put("name", name).put("role", role).finish()
}

fn send_credentials(path: Str, name: Str, password: Str) -> Reply {
  anonymous().post(path, json.object().put("name", name).put("password", password).finish())
}

test "only an admin lets someone in, and can shut them out again" {
  with_server(() => {
    joined = join("ann")
    (ann, id) = (as_user("ann").with_login(joined), joined.text_at("id"))
    expect anonymous().get("/parts").status() == 401
    expect ann.get("/parts").status() == 403
    expect set_role(ann, id, "engineer").status() == 403
    expect set_role(hire("rita", "reviewer"), id, "engineer").status() == 403

    root = log_in("root")
    expect set_role(root, "nobody", "engineer").status() == 404
    expect set_role(root, id, "engineer").status() == 200
    expect ann.get("/parts").status() == 200
    expect ann.post("/parts", `{"name":"spelling"}`).status() == 403

    expect set_role(root, id, "outsider").status() == 200
    expect ann.get("/parts").status() == 403
  })
}

test "only an admin lists the members, with their ids and roles, in pages" {
  with_server(() => {
    (root, joined) = (log_in("root"), join("ann"))
    (ann, id) = (as_user("ann").with_login(joined), joined.text_at("id"))
    admin = member(root.get("/members").text_at("members.0.id"), "root", "admin")
    for role in ["outsider", "engineer", "reviewer"] {
      expect set_role(root, id, role).status() == 200
      expect root.get("/members").body
        == "\{\"members\":[{admin},{member(id, "ann", role)}],\"next\":null}"
      expect ann.get("/members").status() == 403
    }

    first = root.get("/members?limit=1")
    expect first.json_at("members") == "[{admin}]"
    last = root.get("/members?limit=1&from={first.text_at("next")}")
    expect last.json_at("members") == "[{member(id, "ann", "reviewer")}]"
    expect last.json_at("next") == "null"

    expect root.get("/members?limit=1&from=nonsense").body == first.body
    for limit in [0, 201] { expect root.get("/members?limit={limit}").status() == 400 }
  })
}

test "one admin can't change another's role" {
  with_busy_calendar(() => {
    (root, cy) = (log_in("root"), hire("cy", "admin"))
    members = root.get("/members")
    expect_refusal(set_role(root, members.text_at("members.1.id"), "engineer"), 403, "outranked")
    expect_refusal(set_role(cy, members.text_at("members.0.id"), "engineer"), 403, "outranked")

    after = cy.get("/members")
    expect after.text_at("members.0.role") == "admin" and after.text_at("members.1.role") == "admin"
  })
}

test "logging out ends just that session, even after a restart" {
  with_busy_calendar(() => {
    (first, second) = (hire("bo", "engineer"), log_in("bo"))
    expect first.post("/logout", "").status() == 204
    expect first.get("/parts").status() == 401 and second.get("/parts").status() == 200

    kill()
    start([])
    expect first.get("/parts").status() == 401 and second.get("/parts").status() == 200
  })
}

test "a new password ends all of its member's sessions, and only it logs in, even after a restart" {
  with_server(() => {
    (first, second, root) = (hire("ann", "reviewer"), log_in("ann"), log_in("root"))
    expect change_password(first, "not her password", "a better one").status() == 403
    expect first.get("/parts").status() == 200 and second.get("/parts").status() == 200

    changed = change_password(first, "ann password", "a better one")
    expect changed.status() == 200
    expect first.get("/parts").status() == 401 and second.get("/parts").status() == 401
    expect as_user("ann").with_login(changed).get("/parts").status() == 200

    // The admin's first password is still in the environment when the server starts again.
    expect change_password(root, "root password", "a better one").status() == 200
    kill()
    start([])
    for name in ["ann", "root"] {
      expect send_credentials("/login", name, "{name} password").status() == 401
      expect send_credentials("/login", name, "a better one").status() == 200
    }
  })
}

test "a new password that joining would refuse changes nothing" {
  with_server(() => {
    ann = hire("ann", "engineer")
    for refused in ["", "7 chars", "password", "x".repeat(4_097)] {
      expect send_credentials("/join", "bo", refused).status() == 400
      expect change_password(ann, "ann password", refused).status() == 400
    }

    expect ann.post("/password", `{"new_password":"a better one"}`).status() == 400
    expect ann.get("/parts").status() == 200 and log_in("ann").get("/parts").status() == 200
  })
}

test "a member's name can't be their password, however it's capitalized" {
  with_server(() => {
    (name, refused) = each(("annabelle", "annabelle"), ("Annabelle", "aNNABELLE"))
    expect send_credentials("/join", name, refused).status() == 400
    joined = as_user("ann").with_login(send_credentials("/join", name, "her first one"))
    expect change_password(joined, "her first one", refused).status() == 400
    expect send_credentials("/login", name, "her first one").status() == 200
  })
}

test "of two changes to a password at the same time, one is made" {
  with_server(() => {
    sessions = [hire("ann", "outsider"), log_in("ann")]
    replies = simulate(only: [], () => tasks.map_index(2, i => {
      change_password(sessions[i], "ann password", "her choice {i}")
    }))

    expect replies.count(reply => reply.status() == 200) == 1
    for i, reply in replies {
      logs_in = send_credentials("/login", "ann", "her choice {i}").status() == 200
      expect logs_in == (reply.status() == 200)
    }
  })
}

test "a retry is safe for a day, and a session lasts 30 days" {
  with_quiet_calendar(() => {
    ann = hire("ann", "engineer")
    retrying = ann.with_header("idempotency-key", "once")
    booked = book(retrying, "links", 400)
    move_clock(23h)
    expect book(retrying, "links", 400).body == booked.body
    move_clock(2h)
    expect book(retrying, "links", 400).text_at("id") != booked.text_at("id")

    move_clock(day * 28)
    expect ann.get("/parts").status() == 200
    move_clock(day)
    expect ann.get("/parts").status() == 401
  })
}
