// Helpers for the tests that run the real server on a simulated network, disk and clock.
import json
import server/scenarios { Reply, TestClient, anonymous, as_user }
import ./main

pub fn with_server(scene: fn()) {
  scenarios.run(main.main, settings: ["ADMIN_NAME=admin", "ADMIN_PASSWORD=admin password"], scene)
}

pub fn logged_in(name: Str) -> TestClient {
  as_user(name)
    .with_login(anonymous().post("/login", "name={name}&password={name}+password", :form))
}

pub fn accept(invitation: Reply, name: Str) -> Reply {
  form = json.object().put("code", invitation.text_at("code")).put("password", "{name} password")
  anonymous().post("/join", form.finish())
}

pub fn new_employee(admin: TestClient, name: Str, role: Str) -> TestClient {
  _ = accept(
    admin.post("/people", json.object().put("name", name).put("role", role).finish()),
    name,
  )
  logged_in(name)
}

// Adds a sponsor, and returns someone who speaks for it.
pub fn new_sponsor(admin: TestClient, id: Str) -> TestClient {
  _ = admin.post("/sponsors", json.object().put("id", id).put("name", "{id} S.A.").finish())
  invitation = json.object().put("name", id).put("role", "sponsor").put("sponsor", id)
  _ = accept(admin.post("/people", invitation.finish()), id)
  logged_in(id)
}
