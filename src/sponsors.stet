// The companies that sponsor the club, or would like to.
import error
import json { Json }
import server/http { Created, Reply, Request, Response, Staff }
import server/verbs { Verbs }
import ./names { Name, SponsorId }
import ./state { database, Sponsor }

pub fn add_routes(edit router: http.Router<Text>) { router.write("POST /sponsors", add) }

data SponsorEntry is Json { id: SponsorId, name: Name }

fn add(caller: Staff<Text>, request: Request, new: SponsorEntry) -> Response {
  database.write(request, caller, (state, _) => {
    if state.sponsors.has(new.id) {
      fail error.conflict("Another sponsor has that id.", code: "taken")
    }

    state.sponsors.insert(new.id, Sponsor { name: new.name })
    Created(new).respond()
  })
}
