// These tests run the real server on a simulated network, disk and clock.
import server/scenarios { TestClient, anonymous, as_user, kill, start }

fn with_server(scene: fn()) { scenarios.run(main, scene) }

fn sign_up(name: Str) -> TestClient {
  as_user(name).with_login(anonymous().post("/join", "name={name}&password={name}+password", :form))
}

test "a part has one spelling, is registered once, and survives a crash" with scenarios {
  with_server(() => {
    rita = sign_up("rita")
    expect rita.post("/parts", `{"name":"Spelling"}`).status() == 400
    expect rita.post("/parts", `{"name":"spelling"}`).status() == 201

    kill()
    start([])
    expect rita.post("/parts", `{"name":"spelling"}`).status() == 200
  })
}
