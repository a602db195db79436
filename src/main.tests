// These tests run the real server on a simulated network, disk and clock.
import server/scenarios { anonymous, as_user, kill, start }
import ./team { hire, log_in }

with scenarios

fn with_server(scene: fn()) { scenarios.run(main, settings: team.admin_settings, scene) }

test "only an admin lets someone in, and can shut them out again" {
  with_server(() => {
    joined = team.join("ann")
    (ann, id) = (as_user("ann").with_login(joined), joined.text_at("id"))
    expect anonymous().get("/parts").status() == 401
    expect ann.get("/parts").status() == 403
    expect team.set_role(ann, id, "engineer").status() == 403
    expect team.set_role(hire("rita", "reviewer"), id, "engineer").status() == 403

    root = log_in("root")
    expect team.set_role(root, "nobody", "engineer").status() == 404
    expect team.set_role(root, id, "engineer").status() == 200
    expect ann.get("/parts").status() == 200
    expect ann.post("/parts", `{"name":"spelling"}`).status() == 403

    expect team.set_role(root, id, "outsider").status() == 200
    expect ann.get("/parts").status() == 403
  })
}

test "a part has one spelling, is registered once, and survives a crash" {
  with_server(() => {
    rita = hire("rita", "reviewer")
    expect rita.post("/parts", `{"name":"Spelling"}`).status() == 400
    expect rita.post("/parts", `{"name":"spelling"}`).status() == 201

    kill()
    start([])
    expect rita.post("/parts", `{"name":"spelling"}`).status() == 200
    expect rita.get("/parts").body == `{"parts":["spelling"]}`
  })
}
