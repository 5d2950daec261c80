// A sponsor whose pass was cancelled is asked again, even if the buyer has moved ahead of it.
import json
import server/scenarios { TestClient, kill, start }
import ./club { Club, answer, first_contract, has_turn, matched_deal, refusal }
import ./deal { Deal }
import ./offer_scenes { add_cola_with_caps, buy_priority, items_shown, with_drinks_matcher }
import ./release_scenes { end_for_cause, put_into_effect }
import ./rounds { Right, Turn }
import ./samples { beer_in, contract_of, drinks, item_of, matchable, scope_of, stamp_of }
import ./terms { Item, Price, Priority, Stamp }

// Runs a scene in which the brewer and cola declined the rival's beer, the rival moved ahead of
// cola, and the brewer has declined a lower price. It gets the brewer, cola, the rival and the
// deal.
fn after_price_cut(scene: fn(Club, TestClient, TestClient, TestClient, Str)) {
  with_drinks_matcher((club, brewer, rival) => {
    cola = add_cola_with_caps(club)
    deal = club.submit("rival", [beer_in(2028, 1000)])
    for sponsor in [brewer, cola] { _ = answer(sponsor, "decline") }
    buy_priority(club, cola)
    expect club.revise(deal, [beer_in(2028, 100)]).status() == 200
    expect not has_turn(cola) and answer(brewer, "decline").status() == 204
    scene(club, brewer, cola, rival, deal)
  })
}

test "a lower price gives a new turn, though the buyer has since moved ahead" with scenarios {
  after_price_cut((club, _, cola, _, deal) => {
    expect club.waiting_for(deal) == "match_round"
    turn = json.decode<Turn>(club.sales.get(deal).json_at("round.turn"))
    expect turn.sponsor == "cola" and turn.items == [beer_in(2028, 100)]
    expect 720h - 1m < turn.deadline - Clock.now() <= 720h
    expect refusal(club.approve(club.lawyer, deal)) == "waiting_for_match_round"

    expect answer(cola, "decline").status() == 204
    club.sign(deal)
    expect items_shown(cola) == [[beer_in(2028, 100)]]
    expect club.sales.get(club.enter("rival", [beer_in(2029)])).json_at("clearance.to_be_asked")
      == `["brewer"]`
  })
}

test "if that sponsor matches, the bidder gets a turn on its match, and that's the last"
    with scenarios {
  after_price_cut((club, brewer, cola, rival, deal) => {
    expect has_turn(cola) and answer(cola, "match").status() == 204
    matched = matched_deal(club, deal)
    expect club.sales.get(matched).text_at("round.turn.sponsor") == "rival"

    verb = each("decline", "match")
    expect answer(rival, verb).status() == 204
    survivor = if verb == "match" { matched_deal(club, matched) } else { copy matched }
    expect club.waiting_for(survivor) == "lawyer"
    expect [brewer, cola, rival].all(sponsor => not has_turn(sponsor))
  })
}

test "a sponsor isn't asked again if it has lost its right, or one ahead matches first"
    with scenarios {
  after_price_cut((club, brewer, cola, _, deal) => {
    survivor = if each(true, false) {
      put_into_effect(club, cola, end_for_cause(club.lawyer, first_contract(cola), 2028))
      copy deal
    } else {
      _ = club.revise(deal, [beer_in(2028, 50)])
      _ = answer(brewer, "match")
      matched_deal(club, deal)
    }

    expect not has_turn(cola)
    club.sign(survivor)
    expect items_shown(cola).is_empty()
  })
}

test "a sponsor that the bidder's place kept out gets its turn on a match from behind it"
    with scenarios {
  after_price_cut((club, _, cola, rival, deal) => {
    between = club.new_matcher("between", drinks("/beer"), 1)
    expect not has_turn(between) and answer(cola, "match").status() == 204
    for sponsor in [rival, between] { expect answer(sponsor, "decline").status() == 204 }
    club.sign(matched_deal(club, deal))
  })
}

test "a sponsor behind the buyer is asked again only about what overlaps its cancelled pass"
    with scenarios {
  with_drinks_matcher((club, brewer, _) => {
    cola = add_cola_with_caps(club)
    deal = club.submit("rival", [beer_in(2028)])
    for sponsor in [brewer, cola] { _ = answer(sponsor, "decline") }
    buy_priority(club, cola)
    expect club.revise(deal, [beer_in(2029)]).json_at("clearance.to_be_asked") == `["brewer"]`
    expect club.revise(deal, [item_of(drinks("/beer", 2028, 2029))])
        .json_at("clearance.to_be_asked")
      == `["brewer","cola"]`
  })
}

test "a cancelled pass outlasts a kill" with scenarios {
  after_price_cut((club, brewer, cola, _, deal) => {
    kill()
    start([])
    _ = club.revise(deal, [beer_in(2028, 50)])
    expect answer(brewer, "decline").status() == 204 and has_turn(cola)
  })
}

// The items that a drawn deal may have. Only drinks overlap the others.
table Goods | category: Str {
  beer      | "/drinks/beer"
  water     | "/drinks/water"
  drinks    | "/drinks"
}

fn Goods.overlaps(self, other: Goods) -> Bool {
  self == other or self is :drinks or other is :drinks
}

table Terms      | goods: List<Goods> {
  beer           | [:beer]
  water          | [:water]
  beer_and_water | [:beer, :water]
  drinks         | [:drinks]
}

table Matcher | priority: Priority {
  brewer      | 2
  cola        | 4
}

type Hundreds = Int where 1 <= it <= 3
type Place = Int where 1 <= it <= 5
type Answer = declines | is_silent | is_silent_before_the_job | has_yet_to_answer

// The sponsor whose turn it is answers, and sales revises the deal. The buyer's right then has this
// priority, and one matcher may be without its own.
data Chapter { answer: Answer, terms: Terms, price: Hundreds, buyer: Place?, lost: Matcher? }

// What the matchers remember, by rules 3 and 4 of NOTES.md. It calls nothing of the code's.
data Memory {
  terms: Terms = :beer,
  price: Hundreds = 2,
  ever_passed: List<(Matcher, Goods)> = [],
  standing: List<(Matcher, Goods)> = [],
  buyer: Place? = none,
  lost: Matcher? = none,
}

// Returns who has yet to be asked about what, in order. The matchers' contracts are the older.
fn Memory.waiting(self) -> List<(Matcher, Goods)> {
  Matcher.all.flat_map(matcher => @terms.goods.filter_map(goods => {
    is_behind = @buyer is some(place) and place < matcher.priority
    has_passed = @ever_passed.any(((who, what)) => who == matcher and what.overlaps(goods))
    is_due = @lost != matcher and not @standing.has((matcher, goods))
    if is_due and (has_passed or not is_behind) { (matcher, goods) } else { none }
  }))
}

fn Memory.follow(edit self, chapter: Chapter) {
  waiting = @waiting()
  if chapter.answer is not :has_yet_to_answer and waiting.first() is some((first, _)) {
    turn = waiting.filter(((matcher, _)) => matcher == first)
    @standing.extend(turn)
    @ever_passed.extend(turn)
  }

  if chapter.terms != @terms or chapter.price < @price { @standing.clear() }
  (@terms, @price) = (chapter.terms, chapter.price)
  (@buyer, @lost) = (chapter.buyer, chapter.lost)
}

fn Memory.item(self, goods: Goods) -> Item {
  item_of(scope_of(goods.category), Price(100) * @price)
}

fn Memory.items(self) -> List<Item> { @terms.goods.map(goods => @item(goods)) }

fn Memory.rights(self) -> List<Right> {
  var places = Matcher.all.filter(it => @lost != it).map(it => (it.name, it.priority))
  if @buyer is some(place) { places.push(("rival", place)) }
  rounds.rights_in(places.map(((sponsor, place)) => {
    contract_of(sponsor, [matchable(scope_of("/drinks"), place)])
  }))
}

test "whoever has passed is asked about any new terms that overlap, wherever the buyer ranks" (
  chapters: [Chapter; 6],
) {
  var memory = Memory {}, now = Moment.epoch()
  var deal = Deal("rival", memory.items(), stamp_of("sara"))
  deal.submit([])
  deal.advance(memory.rights(), now, "first")
  for number, chapter in chapters {
    if deal.round.turn is some(turn) {
      if chapter.answer is :is_silent | :is_silent_before_the_job { now = turn.deadline }
      if chapter.answer is :is_silent { deal.lapse(now) }
      if chapter.answer is :declines { deal.decline(Stamp { by: "someone", at: now }) }
    }

    memory.follow(chapter)
    deal.revise(deal.version, memory.items(), [], now)
    deal.advance(memory.rights(), now, "{number}")
    queue = deal.round.queue(deal.bid, memory.rights())
    expect queue.flat_map(due => due.items.map(item => ("{due.right.sponsor}", copy item)))
      == memory.waiting().map(((matcher, goods)) => ("{matcher.name}", memory.item(goods)))
  }
}
