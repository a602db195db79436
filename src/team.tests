// Helpers for the tests that run the real server on a simulated network, disk and clock. Each of
// those begins on Monday 2027-03-01.
import server/scenarios { Reply, TestClient, anonymous, as_user }

pub const admin_settings: [Str; 2] = ["ADMIN_NAME=root", "ADMIN_PASSWORD=root password"]

pub fn log_in(name: Str) -> TestClient {
  as_user(name).with_login(anonymous().post("/login", credentials(name), :form))
}

pub fn join(name: Str) -> Reply { anonymous().post("/join", credentials(name), :form) }

fn credentials(name: Str) -> Text { "name={name}&password={name}+password" }

pub fn set_role(by: TestClient, id: Str, role: Str) -> Reply {
  by.put("/members/{id}/role", "\{\"role\":\"{role}\"}")
}

// Signs someone up, and has the admin give them a role.
pub fn hire(name: Str, role: Str) -> TestClient {
  joined = join(name)
  expect set_role(log_in("root"), joined.text_at("id"), role).status() == 200
  as_user(name).with_login(joined)
}
