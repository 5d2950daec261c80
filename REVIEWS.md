# Reviews

## 2027-01-09, at 9bbd82a
One bug, which takes an unusually detailed contract. I saw no wrong price, no leak and no deal signed over a right.

### What I tried
- 180 random histories of 260 steps on the built server, against a separate model. They had about 4,000
  signings, 1,400 matches, 7,000 waivers and 1,300 releases, and a kill and restart in each. Turns, waiver
  requests and sold offers agreed with the model after every step.
- Odd prices, dates, names, cursors and misspelled fields. Strangers, wrong roles, removed people, old
  invitations, a repeated write, and a match racing a decline, a withdrawal and a price cut.
- Sold offers on data from the first version, and in a simulation, after an outage longer than a turn.
- 300 contracts under 500 open deals, proposals of 340 scopes sent back and signed, and a match of 50 items
  under a right of 486 scopes. No request that I timed there took 0.2 s.
- A second server on the same data, which is refused. A data file cut short after a clean stop is refused too.
  After a kill, the store takes the cut for a torn write: it logs that, and starts with what's left.

### Bug: one wide deal takes away all of a sponsor's waiver requests
The closing note on releases named this, and it's still there.

- **Input:** The catalog has 166 categories, 166 territories and 166 teams. Holder signs one exclusive item for
  2028 with 498 scopes: one for each of those paths, with `/` for the other two. Cola submits a deal for one
  category, territory and team in 2028. Rival submits a deal for everything in 2028. Holder calls
  `GET /waiver-requests`.
- **Right answer:** Both requests, in a second or so. Every request is within the limits, the club is shown the
  same overlap in 0.01 s, and README.md says that a sponsor is shown each overlap that it has yet to waive.
  NOTES.md gives a time limit only for writes.
- **What it did:** 504 after 30 s. So Holder can't find Cola's request either, which was listed in 1 ms before,
  until sales withdraws Rival's deal. Another sponsor's calls weren't slowed.
- **Smaller sizes:** With 200 categories, 290 territories and 10 teams, the list takes 4.6 s. With 100, 200 and
  10, it takes 1.3 s. With 40, 27 and 6, it takes 0.03 s.

### For the owner to decide
I saw each of these. They follow README.md or NOTES.md, but could hurt someone.

1. **A cheaper sale can go unseen.** Brewer, at priority 2, declines Rival's beer at R$1,000. Rival signs a R$1
   deal that grants it priority 1 over beer, and both approvals name Brewer's contract. Sales lowers the beer to
   R$100, and it's signed. Brewer gets no new turn, and its sold offers are empty. Rule 3 allows this, but
   rule 4 and SPEC.md promise a new turn with no exception.
2. **Losing one season hides a whole sale.** Brewer declines beer for 2028–2033, and sees it sold. Its contract
   is then ended for cause from 2033. The entry goes, though Brewer may still match five of its six seasons.
3. **A sold price can hide a discount.** Rival's deal has beer at R$1,000,000 and banks at R$0. Brewer, which may
   match only drinks, is offered the beer at that price, and is shown it as sold at that price. Only the
   approvals can notice that banks came free, and README.md warns them of this only for a divided match.
4. **A divided match can cost the same for less.** Brewer matches drinks at R$1,000. Sales divides that into beer
   at R$0, which the sponsor ahead takes, and the rest at R$1,000. Brewer's deal is signed so, and it isn't asked.
5. **A waiver outlasts a change to exclusive.** Brewer waives for a shared deal. Sales makes the deal exclusive,
   and it's signed with no new request.
6. **A whole waiver can be too slow to give.** In the bug's set-up, from 100 categories, 200 territories and
   10 teams, waiving everything gets 422. So does waiving just one category, so smaller parts don't help.
7. **An existing contract skips the round, even if it's dated today.** One for beer at R$1, with priority 1 over
   drinks, was confirmed with no turn for Brewer and no sold offer, and no approval had to name its contract.
8. **A sponsor that's ended for cause still blocks its replacement** by an open match, until that's rejected.
9. **A turn can run out while the service is down,** and then shows as a pass in the sponsor's sold offers.

A small thing: if two items of a contract grant the same right to match, as the parts of a split do,
`to_be_asked` names that sponsor twice, and `splits` has the same entry twice.

## 2027-01-09, at 385b259
A second review, of what the first left out. Two bugs: one in the accounts, and one that takes far more data
than a club is likely to have. The code is unchanged, so the first review's findings still stand.

### What I tried
All of this was fine, apart from what's listed below.
- Accounts: a second admin, names that differ in case or in how an accent is encoded, guessed passwords, joining
  while being invited to another role, logging in while being removed, and in a simulation, expired invitations.
- One idempotency key from eight callers at once, from another person, and after a restart or a removal.
- 25 kills under six writers, with the data behind a link. No answered write was lost, and no match was half
  saved. Writes are refused if the files can't grow, or if their folder is replaced while in use.
- An upgrade from 512b1c8 with an open turn, match, waiver and approvals. Going back after a release is refused.
- Rights that leave out up to 853 towns, or list up to 499, through splits, waivers and releases. No request
  took 0.1 s.
- A sponsor that sends slow waivers on 60 connections. Another sponsor's match waited about a second.
- Repeated JSON fields, contracts dated from the year 0, hundreds of open deals, and a long history of signed ones.

### Bug 1: an admin can never be shut out
- **Input:** The admin leaves the club, or its password leaks. The operator restarts the server with
  `ADMIN_NAME=admin2` and a new password, and admin2 calls `DELETE /people/:id` for the first admin.
- **Right answer:** 204, and the old password and token stop working, or else some other way to end them.
  README.md gives the admin that route with no exception, and NOTES.md's only way to replace a password is to
  remove the person. It trusts the admin, but no owner would trust a former one for good.
- **What it did:** 403 `outranked`. An admin that removes itself gets the same. No route changes a password,
  inviting the name again gets 409, and a restart with a new `ADMIN_PASSWORD` leaves the old password and token
  working, with no warning. The first admin then logged in, and invited itself as sales, lawyer, board and
  Brewer's delegate. It read the deals, waived Brewer's exclusive beer, signed that to Rival for R$1, and removed
  the real lawyer.

### Bug 2: once the signed deals are large enough in all, small requests fail for good
- **Input:** Ten sponsors may match everything, and each declines every deal. Rival signs 194 deals of 50 items
  and 500 scopes, each for its own season. The next gets 413, so it signs smaller ones until they do too, which
  takes 44 more. Then a deal with one scope is declined, approved and sent to `/sign`.
- **Right answer:** It's signed. Each request is within the limits, the deal overlaps no other, and neither
  README.md nor NOTES.md limits how many contracts there may be.
- **What it did:** 413 `over_memory`, "ask for less at once". The board's approval of a release for cause gets
  the same, so ending contracts is no way out, and `GET /sold-offers` gets 507. A restart doesn't help. A deal
  that nobody had a right to match could still be signed.
- **Smaller sizes:** With 800 signed deals of 81 scopes, each declined by three sponsors, signing takes 0.15 s.

### For the owner to decide
I saw each of these. They follow README.md or NOTES.md, but could hurt someone. The numbers go on from above.

10. **A sponsor can pay twice for one right.** Rival bids R$1,000 for beer in 2028, and Cola bids R$1,100. Brewer
    gets both offers, and matches both. Both bind the club, and both are signed, with no conflict or warning in
    either clearance. No route shows Brewer its open matches, or that one was rejected.
11. **A contract that's recorded late depends on the newer sponsor.** Rival signs banks for 2030. The lawyer then
    records Cola's contract of 2020, for banks and caps in 2025–2030. It's Rival that's asked to waive, and until
    it does, none of the record can be confirmed. Cola is shown neither the clash nor its contract.
12. **A match can be too large to divide.** Brewer matches 50 items, and a new right ahead of it takes in part of
    one. The match waits for `split`, but the exact division has 51 items, and gets 400. So the club can't sign what
    Brewer matched. README.md says that an exact division is accepted, and doesn't name this limit there.
13. **Other open deals can stop a small write.** There are 40 contracts, each with three items that list 27 states
    and grant a right to match. With 400 submitted deals of that size, signing an unrelated deal that grants a
    one-scope right gets 422. With 800, so does approving a release for cause. With 200, each takes 0.8 s.

A small thing: two deals that are signed in the same millisecond can be in the wrong order in the sold offers.
