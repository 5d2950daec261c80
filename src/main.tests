// These tests run the real server on a simulated network, disk and clock.
import server/scenarios { TestClient, anonymous, as_user, kill, start }

fn with_server(scene: fn()) {
  scenarios.run(main, settings: ["ADMIN_NAME=admin", "ADMIN_PASSWORD=admin password"], scene)
}

fn log_in(name: Str) -> TestClient {
  as_user(name)
    .with_login(anonymous().post("/login", "name={name}&password={name}+password", :form))
}

test "a sponsor's id is taken once, even after a crash" with scenarios {
  with_server(() => {
    (admin, brewer) = (log_in("admin"), `{"id":"brewer","name":"Cervejaria São Jorge"}`)
    expect anonymous().post("/sponsors", brewer).status() == 401
    expect admin.post("/sponsors", brewer).status() == 201
    kill()
    start([])
    expect admin.post("/sponsors", brewer).text_at("error") == "taken"
  })
}
