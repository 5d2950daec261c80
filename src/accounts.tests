import server/scenarios { TestClient, anonymous, start }
import ./club { accept, logged_in, new_employee, with_server }

test "an invitation works once, and a removed person is shut out" with scenarios {
  with_server(() => {
    admin = logged_in("admin")
    invitation = admin.post("/people", `{"name":"sara","role":"sales"}`)
    expect accept(invitation, "sara").status() == 204
    expect accept(invitation, "thief").status() == 403

    sara = logged_in("sara")
    expect sara.get("/sponsors").status() == 200
    expect admin.delete("/people/{invitation.text_at("id")}").status() == 204
    expect sara.get("/sponsors").status() == 401
    expect admin.get("/people").int_at("people.size") == 1
  })
}

test "only the admin invites, and nobody gets a second role" with scenarios {
  with_server(() => {
    admin = logged_in("admin")
    lawyer = new_employee(admin, "lia", "lawyer")
    expect lawyer.post("/people", `{"name":"friend","role":"board"}`).status() == 403
    expect admin.post("/people", `{"name":"lia","role":"board"}`).status() == 409
  })
}

test "a sponsor's person needs a real sponsor, and nobody else has one" with scenarios {
  with_server(() => {
    admin = logged_in("admin")
    for invitation in [
      `{"name":"bo","role":"sponsor"}`,
      `{"name":"bo","role":"sponsor","sponsor":"nobody"}`,
      `{"name":"bo","role":"sales","sponsor":"nobody"}`,
      `{"name":"bo","role":"admin"}`,
    ] {
      expect admin.post("/people", invitation).status() == 400
    }
  })
}

fn restart_as(name: Str) {
  start(["ADMIN_NAME={name}", "ADMIN_PASSWORD={name} password"])
}

fn login_status(name: Str) -> Int {
  anonymous().post("/login", "name={name}&password={name}+password", :form).status()
}

// Returns the path of the person with this name, if the admin's list has one.
fn find_person(admin: TestClient, name: Str) -> Text? {
  people = json.try_decode<People>(admin.get("/people").body) else panic("that's no list")
  "/people/{(try people.people.first_where(person => person.name == name)).id}"
}

fn person_path(admin: TestClient, name: Str) -> Text {
  find_person(admin, name) else panic("nobody has that name")
}

test "a new admin removes an earlier one for good, and the others stay" with scenarios {
  with_server(() => {
    first = logged_in("admin")
    sales = new_employee(first, "sara", "sales")
    restart_as("admin2")
    second = logged_in("admin2")
    (first_path, second_path) = (person_path(first, "admin"), person_path(first, "admin2"))
    for (admin, path) in [(first, second_path), (first, first_path), (second, second_path)] {
      expect admin.delete(path).status() == 403
    }

    expect second.delete(first_path).status() == 204
    for restarts in [false, true] {
      if restarts { restart_as("admin") }
      expect first.get("/people").status() == 401 and login_status("admin") == 401
      expect find_person(second, "admin") is none
    }

    expect new_employee(second, "lia", "lawyer").get("/deals").status() == 200
    expect sales.get("/deals").status() == 200
    restart_as("admin3")
    expect logged_in("admin3").delete(second_path).status() == 204
  })
}

const admin_names: List<Text> = ["admin", "ana", "bento", "caio"]

type Admin = Int where 0 <= it < 4

// The server is restarted with one name, and then every admin tries to remove the same one.
data Turnover { started_as: Admin, target: Admin? }

// An admin as the test knows it. One that was removed keeps its token, to try it again.
data Known { name: Text, client: TestClient, path: Text, is_removed: Bool = false }

fn known_as(name: Str) -> Known {
  client = logged_in(name)
  Known { name, client, path: person_path(client, name) }
}

// `admins` are in the order that they were added.
fn removal_status(admins: [Known], caller: Int, target: Int) -> Int {
  if admins[caller].is_removed { return 401 }
  if admins[target].is_removed { return 404 }
  if caller > target { 204 } else { 403 }
}

test "whoever comes and goes, only a later admin removes one, and it never gets back in" (
  steps: [Turnover; 5],
) with scenarios {
  set_time_limit(2m)
  with_server(() => {
    var admins: List<Known> = [known_as("admin")]
    for step in steps {
      name = admin_names[step.started_as]
      restart_as(name)
      if not admins.any(admin => admin.name == name) { admins.push(known_as(name)) }
      target = (step.target else continue) % admins.size
      for caller in 0..admins.size {
        expected = removal_status(admins, caller, target)
        expect admins[caller].client.delete(admins[target].path).status() == expected
        if expected == 204 { admins[target].is_removed = true }
      }
    }

    for admin in admins {
      expected = if admin.is_removed { 401 } else { 200 }
      expect admin.client.get("/people").status() == expected
      expect login_status(admin.name) == expected
    }
  })
}

test "the new admin can end a code that the removed one kept" with scenarios {
  with_server(() => {
    sales = `{"name":"sara","role":"sales"}`
    kept = logged_in("admin").post("/people", sales)
    restart_as("admin2")
    second = logged_in("admin2")
    expect second.post("/people", `{"name":"admin","role":"sales"}`).status() == 409
    expect second.delete(person_path(second, "admin")).status() == 204

    fresh = second.post("/people", sales)
    expect accept(kept, "admin").status() == 403 and accept(fresh, "sara").status() == 204
  })
}

test "a removed admin's latest invitation still works, with its role" with scenarios {
  with_server(() => {
    first = logged_in("admin")
    as_sales = first.post("/people", `{"name":"ana","role":"sales"}`)
    as_board = first.post("/people", `{"name":"ana","role":"board"}`)
    restart_as("admin2")
    second = logged_in("admin2")
    expect second.delete(person_path(second, "admin")).status() == 204

    expect accept(as_sales, "ana").status() == 403 and accept(as_board, "ana").status() == 204
    people = json.decode<People>(second.get("/people").body).people
    expect people.filter(person => person.name == "ana").map(person => person.role) == [:board]
    ana = logged_in("ana")
    expect ana.get("/deals").status() == 200
    expect ana.post("/logout", "").status() == 204
    expect ana.get("/deals").status() == 401
  })
}
