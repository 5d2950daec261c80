// Entering, deciding and seeing a release. What one does to the deals is in
// release_effects.tests.
import json
import tasks
import server/scenarios { TestClient, day, move_clock, wait }
import ./club { after, each_delay, id_of, logged_in, record, refusal }
import ./release_scenes {
  add_cola_with_banks, agree, end_for_cause, holds_of, release_path, put_into_effect, taken_by,
  with_drinks_contract,
}
import ./terms { Stamp }
import ./samples { drinks, granting, item_of, scope_of }

test "a release shows just what it takes of what the contract holds" with scenarios {
  with_drinks_contract((club, _, contract) => {
    author = if each(true, false) { club.sales } else { club.lawyer }
    entered = agree(author, contract, [drinks("/water", 2027, 2028), drinks("/water", 2028, 2040)])
    expect entered.status() == 201
    expect taken_by(entered) == Holding { scopes: [drinks("/water", 2027, 2030)], match_scopes: [] }
    expect (entered.text_at("stage"), entered.text_at("waiting_for")) == ("open", "sponsor")
    expect club.board.get("/releases/{entered.text_at("id")}").body == entered.body
  })
}

test "only the lawyer ends a contract for cause, which takes everything from a season on"
    with scenarios {
  with_drinks_contract((club, _, contract) => {
    expect end_for_cause(club.sales, contract, 2028).status() == 403
    (first, scopes): (Season, List<Scope>) = each((2028, [drinks("", 2028, 2030)]), (2033, []))
    entered = end_for_cause(club.lawyer, contract, first)
    expect taken_by(entered) == Holding { scopes, match_scopes: [drinks("", first, 2033)] }
    expect entered.text_at("waiting_for") == "lawyer" and entered.int_at("from_season") == first
  })
}

test "a release needs something to take, from a signed contract that has no open release"
    with scenarios {
  with_drinks_contract((club, _, contract) => {
    for reply in [
      agree(club.sales, contract, [scope_of("/banks")], [scope_of("/banks")]),
      agree(club.sales, contract, [drinks("", 2031, 2033)]),
      agree(club.sales, contract, []),
      end_for_cause(club.lawyer, contract, 2034),
    ] {
      expect refusal(reply) == "nothing_to_release"
    }

    draft = club.enter("brewer", [item_of(scope_of("/banks"))])
    expect refusal(agree(club.sales, draft, [scope_of("/")])) == "not_signed"
    expect agree(club.sales, "/deals/none", [scope_of("/")]).text_at("error") == "unknown_contract"
    expect agree(club.sales, contract, [], [drinks("/wine")]).text_at("error") == "not_in_catalog"

    expect agree(club.sales, contract, [drinks("/water")]).status() == 201
    expect refusal(agree(club.sales, contract, [drinks("/beer")])) == "release_open"
    expect refusal(end_for_cause(club.lawyer, contract, 2027)) == "release_open"
  })
}

test "a release has a reason of 1 to 1,000 characters, and just the fields of its kind"
    with scenarios {
  with_drinks_contract((club, _, contract) => {
    scopes = json.encode([drinks("/water")])
    for (reason, fields, status) in [
      ("", `"kind":"for_cause","from_season":2027`, 400),
      ("ã".repeat(1001), `"kind":"for_cause","from_season":2027`, 400),
      ("Why", `"kind":"for_cause"`, 400),
      ("Why", "\"kind\":\"for_cause\",\"from_season\":2027,\"match_scopes\":{scopes}", 400),
      ("Why", "\"kind\":\"agreed\",\"from_season\":2027,\"scopes\":{scopes}", 400),
      ("ã".repeat(1000), "\"kind\":\"agreed\",\"scopes\":{scopes}", 201),
    ] {
      body = "\{\"contract\":\"{id_of(contract)}\",\"reason\":\"{reason}\",{fields}}"
      expect club.lawyer.post("/releases", body).status() == status
    }
  })
}

test "the club sees who would gain, in the order of entry" with scenarios {
  with_drinks_contract((club, _, contract) => {
    water = item_of(drinks("/water", 2028, 2028), exclusive: false)
    gainers = [
      club.submit("rival", [item_of(scope_of("/banks")), water]),
      club.enter("rival", [item_of(drinks("/beer", 2033, 2040))]),
      "/deals/{record(club.lawyer, "rival", water, "2020-01-15").text_at("id")}",
    ]

    _ = club.enter("brewer", [water])
    _ = club.enter("rival", [item_of(drinks("/water", 2031, 2040))])
    _ = club.enter("rival", [granting(scope_of("/banks"), drinks(""), 1)])
    _ = club.sales.post("{club.enter("rival", [water])}/withdraw", "")

    entered = agree(club.sales, contract, [drinks("/water", last: 2040)], [drinks("/beer")])
    ids = json.encode(gainers.map(deal => id_of(deal)))
    expect entered.json_at("open_deals") == ids
    expect club.board.get("/releases").json_at("releases.0.open_deals") == ids
  })
}

test "a sponsor sees its own release with no trace of who gains, and nothing of another's"
    with scenarios {
  with_drinks_contract((club, brewer, contract) => {
    cola = add_cola_with_banks(club)
    draft = club.enter("rival", [item_of(drinks("/water", 2028, 2028))])
    release = release_path(agree(club.sales, contract, [drinks("/water")]))
    expect club.lawyer.get(release).json_at("open_deals") == json.encode([id_of(draft)])
    for seen in [brewer.get(release), brewer.get("/releases"), brewer.get("/releases?stage=open")] {
      expect seen.contains("Sold its springs")
      expect ["rival", id_of(draft), "open_deals"].all(trace => not seen.contains(trace))
    }

    for path in ["/releases", "/releases?stage=open"] {
      expect cola.get(path).body == `{"releases":[]}`
    }

    expect cola.get(release).status() == 404
    unknown = cola.get("/releases/none").body
    expect cola.get(release).body == unknown
    for path in [release, "/releases/none"] {
      for step in ["consent", "refuse"] {
        reply = cola.post("{path}/{step}", "")
        expect (reply.status(), reply.body) == (404, unknown)
      }
    }

    for (sponsor, count) in [(brewer, 1), (cola, 1), (logged_in("rival"), 0)] {
      expect sponsor.get("/contracts").int_at("contracts.size") == count
    }
  })
}

test "releases are listed newest first, in pages" with scenarios {
  with_drinks_contract((club, brewer, _) => {
    ids = ["brewer", "rival", "brewer"].map(sponsor => {
      contract = club.submit(sponsor, [item_of(scope_of("/banks"), exclusive: false)])
      club.sign(contract)
      end_for_cause(club.lawyer, contract, 2027).text_at("id")
    })

    for (reader, positions) in [(club.sales, copy [2, 1, 0][..]), (brewer, copy [2, 0][..])] {
      for filter in ["", "&stage=open"] {
        var cursor = ""
        for done, position in positions {
          page = reader.get("/releases?limit=1&from={cursor}{filter}")
          expect page.int_at("releases.size") == 1
            and page.text_at("releases.0.id") == ids[position]
          expect page.body.contains(`"next"`) == (done + 1 < positions.size)
          if done + 1 < positions.size { cursor = page.text_at("next") }
        }
      }

      expect reader.get("/releases?stage=effective").int_at("releases.size") == 0
    }
  })
}

test "only the sponsor's own answer is consent, and it answers once" with scenarios {
  with_drinks_contract((club, brewer, contract) => {
    release = release_path(agree(club.sales, contract, [drinks("/water")]))
    move_clock(day * 6)
    wait(10s)
    expect club.sales.get(release).text_at("waiting_for") == "sponsor"

    consented = brewer.post("{release}/consent", "")
    expect consented.text_at("waiting_for") == "lawyer" and not consented.contains("open_deals")
    expect consented.text_at("consent.by") == "brewer"
    expect Clock.now() - json.decode<Moment>(consented.json_at("consent.at")) < 1s
    for step in ["consent", "refuse"] {
      expect refusal(brewer.post("{release}/{step}", "")) == "waiting_for_lawyer"
    }
  })
}

test "a release that's dropped is closed for good, and makes way for another" with scenarios {
  with_drinks_contract((club, brewer, contract) => {
    steps = [
      (brewer, "refuse", "refused", "brewer"),
      (club.lawyer, "reject", "rejected", "lia"),
      (club.board, "reject", "rejected", "beto"),
      (club.sales, "withdraw", "withdrawn", "sara"),
    ]

    holds = club.sales.get(contract).json_at("holds")
    for (person, step, stage, name) in steps {
      release = release_path(agree(club.lawyer, contract, [drinks("/water")]))
      closed = person.post("{release}/{step}", "")
      expect (closed.text_at("stage"), closed.text_at("closed.by")) == (stage, name)
      expect not closed.contains("waiting_for") and not closed.contains("open_deals")
      expect refusal(brewer.post("{release}/consent", "")) == "closed"
      expect refusal(club.lawyer.post("{release}/approve", "")) == "closed"
      for (other, later, _, _) in steps {
        expect refusal(other.post("{release}/{later}", "")) == "closed"
      }
    }

    expect club.sales.get(contract).json_at("holds") == holds
    expect brewer.get("/releases?stage=rejected").int_at("releases.size") == 2
  })
}

test "neither the sponsor nor sales has a say in a release for cause" with scenarios {
  with_drinks_contract((club, brewer, contract) => {
    release = release_path(end_for_cause(club.lawyer, contract, 2028))
    expect brewer.get(release).text_at("reason") == "Stopped paying"
    for step in ["consent", "refuse"] {
      expect refusal(brewer.post("{release}/{step}", "")) == "waiting_for_lawyer"
    }

    expect refusal(club.sales.post("{release}/withdraw", "")) == "for_cause"
    expect club.board.post("{release}/reject", "").text_at("stage") == "rejected"
  })
}

test "a release that only lacks the board's approval takes nothing if it's dropped" with scenarios {
  with_drinks_contract((club, brewer, contract) => {
    holds = holds_of(club, contract)
    for (person, step) in [(club.board, "reject"), (club.sales, "withdraw")] {
      release = release_path(agree(club.sales, contract, [drinks("/beer")]))
      _ = brewer.post("{release}/consent", "")
      expect club.lawyer.post("{release}/approve", "").text_at("waiting_for") == "board"
      expect refusal(club.lawyer.post("{release}/approve", "")) == "waiting_for_board"
      expect person.post("{release}/{step}", "").status() == 200
      expect refusal(club.board.post("{release}/approve", "")) == "closed"
    }

    expect holds_of(club, contract) == holds
      and club.sales.get(contract).json_at("releases") == "[]"
  })
}

test "a release that's in effect shows who took each step, and can't be undone" with scenarios {
  with_drinks_contract((club, brewer, contract) => {
    entered = agree(club.sales, contract, [drinks("/beer")])
    put_into_effect(club, brewer, entered)
    release = release_path(entered)
    steps = ["entered", "consent", "approvals.lawyer", "approvals.board"]
    stamps = steps.map(step => json.decode<Stamp>(brewer.get(release).json_at(step)))
    expect stamps.map(stamp => copy stamp.by) == ["sara", "brewer", "lia", "beto"]
    expect stamps.map(stamp => stamp.at).is_sorted()
    for (person, step) in [
      (club.board, "approve"),
      (club.board, "reject"),
      (club.sales, "withdraw"),
    ] {
      expect refusal(person.post("{release}/{step}", "")) == "closed"
    }

    expect refusal(agree(club.sales, contract, [drinks("/beer")])) == "nothing_to_release"
  })
}

test "of two releases that are entered together, one is refused" with scenarios {
  with_drinks_contract((club, _, contract) => {
    delays = [each_delay(), each_delay()]
    (agreed, for_cause) = simulate(
      only: [],
      () => tasks.all(
        () => after(delays[0], () => agree(club.sales, contract, [drinks("/beer")]).status()),
        () => after(delays[1], () => end_for_cause(club.lawyer, contract, 2027).status()),
      ),
    )

    expect (agreed, for_cause) is (201, 409) | (409, 201)
    expect club.sales.get("/releases").int_at("releases.size") == 1
  })
}

test "when the last approval, a rejection and a withdrawal come together, just one counts"
    with scenarios {
  with_drinks_contract((club, brewer, contract) => {
    release = release_path(agree(club.sales, contract, [drinks("")]))
    _ = brewer.post("{release}/consent", "")
    _ = club.lawyer.post("{release}/approve", "")
    steps = [(club.board, "approve"), (club.lawyer, "reject"), (club.sales, "withdraw")]
    delays = [each_delay(), each_delay(), each_delay()]
    statuses = simulate(only: [], () => tasks.map_index(3, i => {
      after(delays[i], () => steps[i].0.post("{release}/{steps[i].1}", "").status())
    }))

    expect statuses.sorted() == [200, 409, 409]
    winner = statuses.find(200) else panic("one has just been seen")
    expect club.sales.get(release).text_at("stage")
      == ["effective", "rejected", "withdrawn"][winner]
    expect holds_of(club, contract)[0].scopes.is_empty() == (winner == 0)
  })
}
