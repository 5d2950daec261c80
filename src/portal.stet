// The routes by which a sponsor sees its contracts and what's asked of it, and answers.
import json { Json }
import server/http { Request, Response, SignedIn }
import server/jobs
import server/verbs { Verbs }
import ./access
import ./book { Offer, OwnContract, WaiverRequest }
import ./catalog
import ./scope { Scope }
import ./sold { SoldOffer }
import ./state { database }

pub fn add_routes(edit router: http.Router<Text>) {
  router.read("GET /contracts", list_contracts)
  router.read("GET /offers", list_offers)
  router.write("POST /offers/:id/match", match_offer)
  router.write("POST /offers/:id/decline", decline)
  router.read("GET /sold-offers", list_sold_offers)

  // Writing out an overlap holds several lists at once, each as long as waivers.stet allows.
  router.with(http.Options { memory: 512 << 20 }, group => {
    group.read("GET /waiver-requests", list_waiver_requests)
    group.write("POST /waiver-requests/:id/waive", waive)
  })

  router.background(() => {
    jobs.when_due(
      database,
      state => state.book.deadlines(),
      (state, tx, id) => state.book.lapse(edit tx, id),
    )
  })
}

data Contracts is Json { contracts: List<OwnContract> }

fn list_contracts(caller: SignedIn<Text>, request: Request) -> Contracts {
  database.read(request, state => {
    Contracts { contracts: state.book.own_contracts(access.delegate(state, caller)) }
  })
}

data Offers is Json { offers: List<Offer> }

fn list_offers(caller: SignedIn<Text>, request: Request) -> Offers {
  database.read(request, state => Offers {
    offers: state.book.offers(access.delegate(state, caller)),
  })
}

fn match_offer(caller: SignedIn<Text>, request: Request, id: Str) -> Response {
  database.write(request, caller, (state, tx) => {
    state.book.match_offer(access.acting_delegate(state, tx), edit tx, id)
    http.empty(204)
  })
}

fn decline(caller: SignedIn<Text>, request: Request, id: Str) -> Response {
  database.write(request, caller, (state, tx) => {
    state.book.decline(access.acting_delegate(state, tx), edit tx, id)
    http.empty(204)
  })
}

data SoldOffers is Json { sold: List<SoldOffer> }

fn list_sold_offers(caller: SignedIn<Text>, request: Request) -> SoldOffers {
  database.read(request, state => {
    SoldOffers { sold: state.book.sold_offers(access.delegate(state, caller)) }
  })
}

data WaiverRequests is Json { requests: List<WaiverRequest> }

fn list_waiver_requests(caller: SignedIn<Text>, request: Request) -> WaiverRequests {
  database.read(request, state => {
    WaiverRequests { requests: state.book.waiver_requests(access.delegate(state, caller)) }
  })
}

// The sponsor names what it waives, since the deal may have changed since it looked.
data NewWaiver is Json { scopes: List<Scope> }

fn waive(caller: SignedIn<Text>, request: Request, id: Str, new: NewWaiver) -> Response {
  database.write(request, caller, (state, tx) => {
    delegate = access.acting_delegate(state, tx)
    catalog.check_scopes(state, new.scopes)
    http.json_of(200, state.book.waive(delegate, id, new.scopes, tx.now))
  })
}
