// The routes by which a sponsor sees what's asked of it, and answers.
import json { Json }
import server/http { Request, Response, SignedIn }
import server/verbs { Verbs }
import ./access
import ./book { WaiverRequest }
import ./catalog
import ./scope { Scope }
import ./state { database }

pub fn add_routes(edit router: http.Router<Text>) {
  router.read("GET /waiver-requests", list_waiver_requests)
  router.write("POST /waiver-requests/:id/waive", waive)
}

data WaiverRequests is Json { requests: List<WaiverRequest> }

fn list_waiver_requests(caller: SignedIn<Text>, request: Request) -> WaiverRequests {
  database.read(request, state => {
    WaiverRequests { requests: state.book.waiver_requests(access.delegate(state, caller)) }
  })
}

// The sponsor names what it waives, since the deal may have changed since it looked.
data NewWaiver is Json { scopes: List<Scope> }

fn waive(caller: SignedIn<Text>, request: Request, id: Str, new: NewWaiver) -> Response {
  database.write(request, caller, (state, tx) => {
    delegate = access.delegate(state, caller)
    catalog.check_scopes(state, new.scopes)
    http.json_of(200, state.book.waive(delegate, id, new.scopes, tx.now))
  })
}
