# Reviews

## 2027-01-09, at 9bbd82a
One bug, which takes an unusually detailed contract. I saw no wrong price, no leak and no deal signed over a right.

### What I tried
- 180 random histories of 260 steps on the built server, against a separate model. They had about 4,000
  signings, 1,400 matches, 7,000 waivers and 1,300 releases, and a kill and restart in each. Turns, waiver
  requests and sold offers agreed with the model after every step.
- Odd prices, dates, names, cursors and misspelled fields. Strangers, wrong roles, removed people, old
  invitations, a repeated write, and a match racing a decline, a withdrawal and a price cut.
- Sold offers on data from the first version, and in a simulation, after an outage longer than a turn.
- 300 contracts under 500 open deals, proposals of 340 scopes sent back and signed, and a match of 50 items
  under a right of 486 scopes. No request that I timed there took 0.2 s.
- A second server on the same data, which is refused. A data file cut short after a clean stop is refused too.
  After a kill, the store takes the cut for a torn write: it logs that, and starts with what's left.

### Bug: one wide deal takes away all of a sponsor's waiver requests
The closing note on releases named this, and it's still there.

- **Input:** The catalog has 166 categories, 166 territories and 166 teams. Holder signs one exclusive item for
  2028 with 498 scopes: one for each of those paths, with `/` for the other two. Cola submits a deal for one
  category, territory and team in 2028. Rival submits a deal for everything in 2028. Holder calls
  `GET /waiver-requests`.
- **Right answer:** Both requests, in a second or so. Every request is within the limits, the club is shown the
  same overlap in 0.01 s, and README.md says that a sponsor is shown each overlap that it has yet to waive.
  NOTES.md gives a time limit only for writes.
- **What it did:** 504 after 30 s. So Holder can't find Cola's request either, which was listed in 1 ms before,
  until sales withdraws Rival's deal. Another sponsor's calls weren't slowed.
- **Smaller sizes:** With 200 categories, 290 territories and 10 teams, the list takes 4.6 s. With 100, 200 and
  10, it takes 1.3 s. With 40, 27 and 6, it takes 0.03 s.

### For the owner to decide
I saw each of these. They follow README.md or NOTES.md, but could hurt someone.

1. **A cheaper sale can go unseen.** Brewer, at priority 2, declines Rival's beer at R$1,000. Rival signs a R$1
   deal that grants it priority 1 over beer, and both approvals name Brewer's contract. Sales lowers the beer to
   R$100, and it's signed. Brewer gets no new turn, and its sold offers are empty. Rule 3 allows this, but
   rule 4 and SPEC.md promise a new turn with no exception.
2. **Losing one season hides a whole sale.** Brewer declines beer for 2028–2033, and sees it sold. Its contract
   is then ended for cause from 2033. The entry goes, though Brewer may still match five of its six seasons.
3. **A sold price can hide a discount.** Rival's deal has beer at R$1,000,000 and banks at R$0. Brewer, which may
   match only drinks, is offered the beer at that price, and is shown it as sold at that price. Only the
   approvals can notice that banks came free, and README.md warns them of this only for a divided match.
4. **A divided match can cost the same for less.** Brewer matches drinks at R$1,000. Sales divides that into beer
   at R$0, which the sponsor ahead takes, and the rest at R$1,000. Brewer's deal is signed so, and it isn't asked.
5. **A waiver outlasts a change to exclusive.** Brewer waives for a shared deal. Sales makes the deal exclusive,
   and it's signed with no new request.
6. **A whole waiver can be too slow to give.** In the bug's set-up, from 100 categories, 200 territories and
   10 teams, waiving everything gets 422. So does waiving just one category, so smaller parts don't help.
7. **An existing contract skips the round, even if it's dated today.** One for beer at R$1, with priority 1 over
   drinks, was confirmed with no turn for Brewer and no sold offer, and no approval had to name its contract.
8. **A sponsor that's ended for cause still blocks its replacement** by an open match, until that's rejected.
9. **A turn can run out while the service is down,** and then shows as a pass in the sponsor's sold offers.

A small thing: if two items of a contract grant the same right to match, as the parts of a split do,
`to_be_asked` names that sponsor twice, and `splits` has the same entry twice.
