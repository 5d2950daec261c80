// Runs the built server with far more contracts than a club has, and the largest deal and
// release that it takes.
import exec
import json { Json }
import web
import ./driver { Club, Deal, open_club, send, start, stop, waive }
import ./sample_terms { Item, RightToMatch, Scope, category, everything }

type Reais = Decimal(2)

data Release is Json { id: Text, open_deals: List<Text> }
data Offer { id: Text }
data Offers is Json { offers: List<Offer> }
data SoldOffer { items: List<json.RawJson>, price: Reais }
data SoldOffers is Json { sold: List<SoldOffer> }

const contracts = 500
const max_items = 50
const scopes_per_item = 10

fn item_with_right(own: Scope, rights: List<Scope>, priority: Int) -> Item {
  Item { scopes: [own], price: 1, right_to_match: RightToMatch { scopes: rights, priority } }
}

// Each item of the largest deal goes ahead of each of the holder's rights to match. Returns
// its id.
fn outrank_everyone(club: Club) -> Text {
  var ids = List<Text>()
  for n in 0..contracts {
    held = item_with_right(category("/c{n}", 2000, 2000), [category("/c{n}", 2040, 2049)], 2)
    id = club.submit("holder", [held])
    club.sign(id)
    ids.push(id)
  }

  rights = List.filled_by(scopes_per_item - 1, k => everything(2040 + k, 2040 + k))
  items = List.filled_by(max_items, n => item_with_right(category("/c{n}", 2001, 2001), rights, 1))
  deal = club.enter("bidder", items)
  if deal.clearance?.outranks.size != max_items * contracts { panic("a contract isn't outranked") }
  _ = send(club.sales, "/deals/{deal.id}/submit")
  club.sign(deal.id, ids)
  deal.id
}

// Cuts the most scopes that a request takes out of each of the largest contract's rights to match,
// under an open deal, and then ends that contract.
fn release_largest(club: Club, buyer: web.Client, contract: Str) {
  deal = club.submit("holder", [Item { scopes: [category("/c0", 2040, 2040)] }])
  release = json.object().put("contract", contract).put("reason", "x".repeat(1000))
  cuts = List.filled_by(contracts, n => category("/c{n}", 2040 + n % 9, 2040 + n % 9))
  asked = release.put("kind", "agreed").put("match_scopes", cuts).finish()
  agreed = send(club.sales, "/releases", asked).parse_json<Release>()
  if agreed.open_deals != [deal] { panic("the deal that gains isn't shown") }
  _ = send(buyer, "/releases/{agreed.id}/consent")
  club.approve_release(agreed.id)
  if club.sales.get_json<Deal>("/deals/{deal}").waiting_for != "lawyer" {
    panic("a released right still has a turn")
  }

  for_cause = release.put("kind", "for_cause").put("from_season", 1900).finish()
  club.approve_release(send(club.lawyer, "/releases", for_cause).parse_json<Release>().id)
  holds = club.sales.get_json<Deal>("/deals/{contract}").holds
  if holds.count(it => it.scopes.is_empty() and it.match_scopes.is_empty()) != max_items {
    panic("an ended contract still holds something")
  }
}

// The holder passes on the largest deal at the highest prices, with a turn for each item. These
// lie within the last of its rights to match.
fn sell_largest(club: Club, holder: web.Client) {
  items = List.filled_by(max_items, n => {
    path = "/c{contracts - 1 - n}"
    Item { scopes: List.filled_by(scopes_per_item, k => category(path, 2040 + k, 2040 + k)) }
  })

  id = club.submit("bidder", items)
  for _ in items {
    _ = send(holder, "/offers/{holder.get_json<Offers>("/offers").offers[0].id}/decline")
  }

  club.sign(id)
  [sold] = holder.get_json<SoldOffers>("/sold-offers").sold else panic("one deal was passed on")
  if sold.items.size != max_items or sold.price != 5_000_000_000_000 {
    panic("a sold item is missing")
  }
}

fn main() {
  var server = start()
  club = open_club()
  (holder, bidder) = (club.new_sponsor("holder"), club.new_sponsor("bidder"))
  for n in 0..contracts {
    club.add_path("category", "/c{n}")
    held = Item { scopes: [category("/c{n}", 2025 + n % 4, 2028 + n % 3)] }
    club.sign(club.submit("holder", [held]))
  }

  widest = club.enter("bidder", [Item { scopes: [everything(1900, 2999)] }])
  largest = club.enter("bidder", List.filled_by(max_items, n => {
    first = n * scopes_per_item
    Item { scopes: List.filled_by(scopes_per_item, k => category("/c{first + k}", 2027, 2031)) }
  }))

  // The contracts are really on the disk.
  _ = exec.stop(server, :kill, 0s)
  server = start()
  for id in [widest.id, largest.id] {
    _ = send(club.sales, "/deals/{id}/submit")
    deal = club.sales.get_json<Deal>("/deals/{id}")
    if deal.waiting_for != "waivers" or deal.clearance?.conflicts.size != contracts {
      panic("a conflict is missing")
    }
  }

  // The holder waives with the most scopes that a request takes, and then waives the rest.
  for id in [widest.id, largest.id] {
    one_season_each = List.filled_by(contracts, n => category("/c{n}", 2027 + n % 2, 2027 + n % 2))
    if waive(holder, id, one_season_each).is_empty()
        or not waive(holder, id, [everything(1900, 2999)]).is_empty() {
      panic("the wrong part was waived")
    }

    _ = send(club.sales, "/deals/{id}/withdraw")
  }

  release_largest(club, bidder, outrank_everyone(club))
  sell_largest(club, holder)

  stop(server)
}
