import server/scenarios
import ./club { logged_in, new_employee, with_server }

test "the lawyer builds each tree from the top down" with scenarios {
  with_server(() => {
    admin = logged_in("admin")
    (lawyer, sales) = (new_employee(admin, "lia", "lawyer"), new_employee(admin, "sara", "sales"))
    drinks = `{"kind":"category","path":"/drinks","name":"Bebidas"}`
    beer = `{"kind":"category","path":"/drinks/beer","name":"Cerveja"}`
    expect lawyer.post("/catalog", beer).text_at("message")
      == "The catalog has no category /drinks."
    expect sales.post("/catalog", drinks).status() == 403
    expect lawyer.post("/catalog", drinks).status() == 201
    expect lawyer.post("/catalog", drinks).status() == 409
    expect lawyer.post("/catalog", beer.replace("category", "team")).status() == 400
    expect lawyer.post("/catalog", beer).status() == 201
    expect sales.get("/catalog").json_at("entries") == "[{drinks},{beer}]"
  })
}
