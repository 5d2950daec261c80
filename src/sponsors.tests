import server/scenarios { anonymous, kill, start }
import ./club { logged_in, new_employee, new_sponsor, with_server }

test "a sponsor's id is taken once, even after a crash" with scenarios {
  with_server(() => {
    (admin, brewer) = (logged_in("admin"), `{"id":"brewer","name":"Cervejaria São Jorge"}`)
    expect anonymous().post("/sponsors", brewer).status() == 401
    expect admin.post("/sponsors", brewer).status() == 201
    kill()
    start([])
    expect admin.post("/sponsors", brewer).text_at("error") == "taken"
  })
}

test "only the club can see who it's talking to" with scenarios {
  with_server(() => {
    admin = logged_in("admin")
    expect new_sponsor(admin, "brewer").get("/sponsors").status() == 403
    expect new_employee(admin, "sara", "sales").get("/sponsors").text_at("sponsors.0.id")
      == "brewer"
  })
}
