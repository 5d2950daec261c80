// Runs the built server with far more contracts than a club has, and the largest deal and
// release that it takes.
import exec
import json { Json }
import settings
import web
import ./driver { Deal, Staff, enter, hire, item, log_in, send, start, waive }

type Reais = Decimal(2)

data Release is Json { id: Text, open_deals: List<Text> }
data Offer { id: Text }
data Offers is Json { offers: List<Offer> }
data SoldOffer { items: List<json.RawJson>, price: Reais }
data SoldOffers is Json { sold: List<SoldOffer> }

const contracts = 500
const max_items = 50
const scopes_per_item = 10

fn scope(category: Str, first: Int, last: Int) -> Text {
  everywhere = `"territory":{"within":"/"},"team":{"within":"/"}`
  seasons = json.object().put("first", first).put("last", last).finish()
  "\{\"category\":\{\"within\":\"{category}\"},{everywhere},\"seasons\":{seasons}}"
}

fn item_with_right(own: Str, rights: [Text], priority: Int) -> Text {
  right = "\{\"scopes\":[{rights.join(",")}],\"priority\":{priority},\"days_to_answer\":365}"
  "\{\"scopes\":[{own}],\"exclusive\":true,\"price\":1,\"right_to_match\":{right}}"
}

// Each item of the largest deal goes ahead of each of the holder's rights to match. Returns
// its id.
fn outrank_everyone(staff: Staff) -> Text {
  var ids = List<Text>()
  for n in 0..contracts {
    held = item_with_right(scope("/c{n}", 2000, 2000), [scope("/c{n}", 2040, 2049)], 2)
    id = enter(staff.sales, "holder", [held]).id
    staff.sign(id)
    ids.push(id)
  }

  rights = List.filled_by(scopes_per_item - 1, k => scope("/", 2040 + k, 2040 + k))
  items = List.filled_by(max_items, n => item_with_right(scope("/c{n}", 2001, 2001), rights, 1))
  deal = enter(staff.sales, "bidder", items)
  if deal.clearance?.outranks.size != max_items * contracts { panic("a contract isn't outranked") }
  staff.sign(deal.id, ids)
  deal.id
}

// Cuts the most scopes that a request takes out of each of the largest contract's rights to match,
// under an open deal, and then ends that contract.
fn release_largest(staff: Staff, buyer: web.Client, contract: Str) {
  deal = enter(staff.sales, "holder", [item([scope("/c0", 2040, 2040)])]).id
  _ = send(staff.sales, "/deals/{deal}/submit")
  opening = "\{\"contract\":\"{contract}\",\"reason\":\"{"x".repeat(1000)}\""
  cuts = List.filled_by(contracts, n => scope("/c{n}", 2040 + n % 9, 2040 + n % 9)).join(",")
  agreed = send(
    staff.sales,
    "/releases",
    "{opening},\"kind\":\"agreed\",\"match_scopes\":[{cuts}]}",
  ).parse_json<Release>()
  if agreed.open_deals != [deal] { panic("the deal that gains isn't shown") }
  _ = send(buyer, "/releases/{agreed.id}/consent")
  staff.approve_release(agreed.id)
  if staff.sales.get_json<Deal>("/deals/{deal}").waiting_for != "lawyer" {
    panic("a released right still has a turn")
  }

  for_cause =
    send(staff.lawyer, "/releases", "{opening},\"kind\":\"for_cause\",\"from_season\":1900}")
  staff.approve_release(for_cause.parse_json<Release>().id)
  holds = staff.sales.get_json<Deal>("/deals/{contract}").holds
  if holds.count(it => it.scopes.is_empty() and it.match_scopes.is_empty()) != max_items {
    panic("an ended contract still holds something")
  }
}

// The holder passes on the largest deal at the highest prices, with a turn for each item. These
// lie within the last of its rights to match.
fn sell_largest(staff: Staff, holder: web.Client) {
  items = List.filled_by(max_items, n => {
    item(List.filled_by(scopes_per_item, k => scope("/c{contracts - 1 - n}", 2040 + k, 2040 + k)))
  })

  id = enter(staff.sales, "bidder", items).id
  _ = send(staff.sales, "/deals/{id}/submit")
  for _ in items {
    _ = send(holder, "/offers/{holder.get_json<Offers>("/offers").offers[0].id}/decline")
  }

  staff.sign_submitted(id)
  [sold] = holder.get_json<SoldOffers>("/sold-offers").sold else panic("one deal was passed on")
  if sold.items.size != max_items or sold.price != 5_000_000_000_000 {
    panic("a sold item is missing")
  }
}

fn main() {
  url = settings.url("URL") else panic("URL isn't set")
  var server = start()
  admin = log_in(url, "admin")
  staff = Staff {
    sales: hire(url, admin, "sales"),
    lawyer: hire(url, admin, "lawyer"),
    board: hire(url, admin, "board"),
  }

  sales = staff.sales
  for id in ["holder", "bidder"] {
    _ = send(sales, "/sponsors", json.object().put("id", id).put("name", id).finish())
  }

  for n in 0..contracts {
    entry = json.object().put("kind", "category").put("path", "/c{n}").put("name", "Category")
    _ = send(staff.lawyer, "/catalog", entry.finish())
    id = enter(sales, "holder", [item([scope("/c{n}", 2025 + n % 4, 2028 + n % 3)])]).id
    staff.sign(id)
  }

  widest = enter(sales, "bidder", [item([scope("/", 1900, 2999)])])
  largest = enter(sales, "bidder", List.filled_by(max_items, n => {
    item(List.filled_by(scopes_per_item, k => scope("/c{n * scopes_per_item + k}", 2027, 2031)))
  }))

  // The contracts are really on the disk.
  _ = exec.stop(server, :kill, 0s)
  server = start()
  for id in [widest.id, largest.id] {
    _ = send(sales, "/deals/{id}/submit")
    deal = sales.get_json<Deal>("/deals/{id}")
    if deal.waiting_for != "waivers" or deal.clearance?.conflicts.size != contracts {
      panic("a conflict is missing")
    }
  }

  // The holder waives with the most scopes that a request takes, and then waives the rest.
  holder = hire(url, admin, "sponsor", "holder")
  for id in [widest.id, largest.id] {
    one_season_each = List.filled_by(contracts, n => scope("/c{n}", 2027 + n % 2, 2027 + n % 2))
    if waive(holder, id, one_season_each).is_empty()
        or not waive(holder, id, [scope("/", 1900, 2999)]).is_empty() {
      panic("the wrong part was waived")
    }

    _ = send(sales, "/deals/{id}/withdraw")
  }

  release_largest(staff, hire(url, admin, "sponsor", "bidder"), outrank_everyone(staff))
  sell_largest(staff, holder)

  if exec.stop(server, :term, 10s) is not :exited(0) { panic("the server didn't stop cleanly") }
}
