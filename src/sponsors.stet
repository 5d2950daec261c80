// The companies that sponsor the club, or would like to.
import error
import json { Json }
import server/http { Created, Reply, Request, Response, SignedIn }
import server/verbs { Verbs }
import ./access
import ./names { Name, SponsorId }
import ./state { database, Sponsor }

pub fn add_routes(edit router: http.Router<Text>) {
  router.read("GET /sponsors", list)
  router.write("POST /sponsors", add)
}

data SponsorEntry is Json { id: SponsorId, name: Name }

data Sponsors is Json { sponsors: List<SponsorEntry> }

fn list(caller: SignedIn<Text>, request: Request) -> Sponsors {
  database.read(request, state => {
    _ = access.employee(state, caller, :see_sponsors)
    rows = state.sponsors.all().to_list()
    Sponsors { sponsors: rows.map(((id, sponsor)) => SponsorEntry { id, name: sponsor.name }) }
  })
}

fn add(caller: SignedIn<Text>, request: Request, new: SponsorEntry) -> Response {
  database.write(request, caller, (state, tx) => {
    _ = access.acting_employee(state, tx, :add_sponsor)
    if state.sponsors.has(new.id) {
      fail error.conflict("Another sponsor has that id.", code: "taken")
    }

    state.sponsors.insert(new.id, Sponsor { name: new.name })
    Created(new).respond()
  })
}
