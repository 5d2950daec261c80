// Everyone works on one deal at once, and their replies have to fit some order of the requests.
import concurrency_check { Call, Timing }
import json
import tasks
import server/scenarios { TestClient }
import ./club { Club, new_sponsor, open_club, send_waiver, with_server }
import ./release_scenes { end_for_cause, release_path }
import ./samples { beer, scope_of }
import ./sold { SoldOffer }
import ./terms { Item, Price, Reais }

// The bidder wants beer. The brewer and then cola may match it, and the brewer has to waive. A
// release of the brewer's right to match waits for the board.
type Matcher = brewer | cola
type Approver = lawyer | board

type Request =
  | read
  | revise(version: Int, price: Price)
  | approve(Approver, version: Int)
  | sign
  | waive
  | release
  | look(Matcher)
  | check_sold(Matcher)
  | answer(Matcher, turn: Text, matches: Bool)

// `state` is what a deal waits for, or else its stage.
type Outcome =
  | status(Int)
  | deal(version: Int, state: Text)
  | offer(turn: Text, price: Price)
  | no_offer
  | sold(prices: List<Reais>)

// The rules of NOTES.md for that one deal, and for cola's turn on the brewer's match of it. It
// calls nothing of the code's.
data Model {
  price: Price = 1000,
  version: Int = 1,
  passes: Int = 0,
  is_waived: Bool = false,
  is_released: Bool = false,
  was_released_first: Bool = false,  // The release came before the signature.
  approvals: Int = 0,
  closed_as: Text? = none,
  skipped_cola: Bool = false,  // The brewer has matched, and cola has yet to answer that match.
  turn: Text? = none,          // The open turn's id, once its sponsor has seen it.
  seen_turns: List<Text> = [],
}

// How many of the matchers have passed, or no longer have to be asked.
fn Model.done_with(self) -> Int {
  if @is_released { max(@passes, 1) } else { @passes }
}

fn Model.state(self) -> Text {
  if @closed_as is some(stage) { return stage }
  if @done_with() < 2 { return "match_round" }
  if not @is_waived { return "waivers" }
  match @approvals {
    0 => "lawyer"
    1 => "board"
    else => "signature"
  }
}

fn Model.is_turn_of(self, matcher: Matcher) -> Bool {
  if @skipped_cola { return @is_released and matcher is :cola }
  @closed_as is none and @done_with() == Int(matcher)
}

// Nothing is signed until each matcher that still has its right has passed, and those see the sale.
fn Model.sold_prices(self, matcher: Matcher) -> List<Reais> {
  had_right = matcher is :cola or not @was_released_first
  if @closed_as == "signed" and had_right { [@price] } else { [] }
}

// Takes the step, and returns whether the server's outcome was the right one.
fn Model.fits(edit self, request: Request, outcome: Outcome) -> Bool {
  match request {
    :read => outcome == :deal(@version, @state())
    :look(matcher) => if @is_turn_of(matcher) { @sees(outcome) } else { outcome is :no_offer }
    :check_sold(matcher) => outcome == :sold(@sold_prices(matcher))
    :revise(version, price) => outcome == :status(@revise(version, price))
    :approve(approver, version) => outcome == :status(@approve(approver, version))
    :sign => outcome == :status(@sign())
    :waive => outcome == :status(@waive())
    :release => outcome == :status(@release())
    :answer(matcher, turn, matches) => outcome == :status(@answer(matcher, turn, matches))
  }
}

fn Model.sees(edit self, outcome: Outcome) -> Bool {
  :offer(turn, price) = outcome else return false
  if @turn is none {
    if @seen_turns.has(turn) { return false }
    @seen_turns.push(turn)
    @turn = turn
  }

  @turn == turn and price == @price
}

fn Model.revise(edit self, version: Int, price: Price) -> Int {
  if @closed_as is not none or version != @version { return 409 }
  if price < @price { @passes = 0 }
  if price != @price { @turn = none }
  (@price, @version, @approvals) = (price, @version + 1, 0)
  200
}

fn Model.approve(edit self, approver: Approver, version: Int) -> Int {
  if version != @version or @state() != approver.name { return 409 }
  @approvals += 1
  200
}

fn Model.sign(edit self) -> Int {
  if @state() != "signature" { return 409 }
  @closed_as = "signed"
  @was_released_first = @is_released
  200
}

fn Model.waive(edit self) -> Int {
  if @closed_as is not none or @is_waived { return 404 }
  @is_waived = true
  200
}

fn Model.release(edit self) -> Int {
  if @is_released { return 409 }
  if @is_turn_of(:brewer) { @turn = none }
  @is_released = true
  200
}

fn Model.answer(edit self, matcher: Matcher, turn: Str, matches: Bool) -> Int {
  if not @is_turn_of(matcher) or @turn != turn { return 404 }
  @turn = none
  @skipped_cola = matches and matcher is :brewer
  if matches { @closed_as = "matched" } else { @passes = Int(matcher) + 1 }
  204
}

data Scene { club: Club, matchers: [TestClient; 2], deal: Text, release: Text }

fn set_up() -> Scene {
  club = open_club()
  _ = new_sponsor(club.admin, "bidder")
  brewer = club.new_matcher("brewer", scope_of("/drinks"), 1)
  club.sign(club.submit("brewer", [beer(1)]))
  cola = club.new_matcher("cola", scope_of("/drinks"), 2)
  release = release_path(
    end_for_cause(club.lawyer, brewer.get("/contracts").text_at("contracts.0.id"), 2027)
  )
  _ = club.lawyer.post("{release}/approve", "")
  Scene { club, matchers: [brewer, cola], deal: club.submit("bidder", [beer(1000)]), release }
}

fn Scene.send(self, request: Request) -> Outcome {
  reply = match request {
    :read => return @read()
    :look(matcher) => return @look(matcher)
    :check_sold(matcher) => return @check_sold(matcher)
    :revise(version, price) => @club.sales.put(
      @deal,
      json.object().put("version", version).put("items", [beer(price)]).finish(),
    )
    :approve(approver, version) => {
      client = if approver is :lawyer { @club.lawyer } else { @club.board }
      client.post("{@deal}/approve", json.object().put("version", version).finish())
    }
    :sign => @club.sales.post("{@deal}/sign", "")
    :waive => send_waiver(@matchers[0], @deal, [scope_of("/")])
    :release => @club.board.post("{@release}/approve", "")
    :answer(matcher, turn, matches) => {
      verb = if matches { "match" } else { "decline" }
      @matchers[Int(matcher)].post("/offers/{turn}/{verb}", "")
    }
  }

  :status(reply.status())
}

fn Scene.read(self) -> Outcome {
  reply = @club.sales.get(@deal)
  is_open = reply.text_at("stage") == "submitted"
  :deal(reply.int_at("version"), reply.text_at(if is_open { "waiting_for" } else { "stage" }))
}

fn Scene.look(self, matcher: Matcher) -> Outcome {
  reply = @matchers[Int(matcher)].get("/offers")
  if reply.int_at("offers.size") == 0 { return :no_offer }
  :offer(
    reply.text_at("offers.0.id"),
    json.decode<List<Item>>(reply.json_at("offers.0.items"))[0].price,
  )
}

fn Scene.check_sold(self, matcher: Matcher) -> Outcome {
  reply = @matchers[Int(matcher)].get("/sold-offers")
  :sold(json.decode<List<SoldOffer>>(reply.json_at("sold")).map(offer => offer.price))
}

// Each caller looks, and then acts on what it saw. Most of its rolls move the deal on, so that many
// runs get as far as a signature.
type Roll = Int where 0 <= it < 8
const callers = 4
const moves = 6

fn next_request(seen: Outcome, matcher: Matcher, roll: Roll) -> Request {
  match seen {
    :offer(turn, _) => :answer(matcher, turn, roll == 7)
    :no_offer => if matcher is :brewer and roll < 4 { :waive } else { :check_sold(matcher) }
    :deal(version, _) if roll == 7 => :revise(version, if version % 2 == 0 { 1000 } else { 900 })
    :deal(version, _) if roll == 6 => :revise(version, 1000)
    :deal(_, "match_round" | "waivers") if roll == 5 => :release
    :deal(version, "lawyer") => :approve(:lawyer, version)
    :deal(version, "board") => :approve(:board, version)
    else => :sign
  }
}

// The first two callers are the sponsors, and the rest are the club.
fn Scene.play(self, caller: Int, rolls: [Roll]) -> List<Call<Request, Outcome>> {
  (pace, matcher) = (Timing { gaps: [0s, 1ms, 3ms] }, Matcher.all[caller % 2])
  var calls = List<Call<Request, Outcome>>()
  for roll in rolls {
    first: Request = if caller < 2 { :look(matcher) } else { :read }
    look = concurrency_check.call(first, pace, request => @send(request))
    next = next_request(look.result else panic("nobody gives up"), matcher, roll)
    calls.push(look)
    calls.push(concurrency_check.call(next, pace, request => @send(request)))
  }

  calls
}

test "whoever acts at the same time, the replies fit the rules in some order" (
  rolls: [[Roll; moves]; callers],
) with scenarios {
  set_time_limit(5m)
  with_server(() => {
    scene = set_up()
    calls =
      concurrency_check.merge(tasks.map_index(callers, caller => scene.play(caller, rolls[caller])))
    violation = concurrency_check.find_violation(Model {}, calls, (model, call) => {
      model.fits(call.request, call.result else panic("nobody gives up"))
    })

    expect violation.map(call => (call.request, call.result)) is none
  })
}
