import server/scenarios
import ./club { accept, logged_in, new_employee, with_server }

test "an invitation works once, and a removed person is shut out" with scenarios {
  with_server(() => {
    admin = logged_in("admin")
    invitation = admin.post("/people", `{"name":"sara","role":"sales"}`)
    expect accept(invitation, "sara").status() == 204
    expect accept(invitation, "thief").status() == 403

    sara = logged_in("sara")
    expect sara.get("/sponsors").status() == 200
    expect admin.delete("/people/{invitation.text_at("id")}").status() == 204
    expect sara.get("/sponsors").status() == 401
    expect admin.get("/people").int_at("people.size") == 1
  })
}

test "only the admin invites, and nobody gets a second role" with scenarios {
  with_server(() => {
    admin = logged_in("admin")
    lawyer = new_employee(admin, "lia", "lawyer")
    expect lawyer.post("/people", `{"name":"friend","role":"board"}`).status() == 403
    expect admin.post("/people", `{"name":"lia","role":"board"}`).status() == 409
  })
}

test "a sponsor's person needs a real sponsor, and nobody else has one" with scenarios {
  with_server(() => {
    admin = logged_in("admin")
    for invitation in [
      `{"name":"bo","role":"sponsor"}`,
      `{"name":"bo","role":"sponsor","sponsor":"nobody"}`,
      `{"name":"bo","role":"sales","sponsor":"nobody"}`,
      `{"name":"bo","role":"admin"}`,
    ] {
      expect admin.post("/people", invitation).status() == 400
    }
  })
}
