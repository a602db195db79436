// The people in a scene. The admin is "root", and each password is a name and " password".
import json
import server/scenarios { Reply, TestClient, anonymous, as_user }

pub fn log_in(name: Str) -> TestClient {
  as_user(name).with_login(anonymous().post("/login", credentials(name), :form))
}

pub fn join(name: Str) -> Reply { anonymous().post("/join", credentials(name), :form) }

fn credentials(name: Str) -> Text { "name={name}&password={name}+password" }

pub fn set_role(by: TestClient, id: Str, role: Str) -> Reply {
  by.put("/members/{id}/role", "\{\"role\":\"{role}\"}")
}

// Signs someone up, and has the admin give them a role.
pub fn hire(name: Str, role: Str) -> TestClient {
  joined = join(name)
  expect set_role(log_in("root"), joined.text_at("id"), role).status() == 200
  as_user(name).with_login(joined)
}

pub fn change_password(by: TestClient, from: Str, to: Str) -> Reply {
  by.post("/password", json.object().put("old_password", from).put("new_password", to).finish())
}
