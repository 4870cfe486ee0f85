# Reviews

## 2027-01-07, at 0d5b335

Two bugs were found. No wrong figure or wrong gap was.

### Bug 1. A leg that's sent ten times at once hangs for 30 s, and isn't saved at all

**Input.** On an empty database, register README.md's two cities and its truck. Then send one leg
several times together, as a phone might when its signal returns after repeated taps:

    for i in $(seq 10); do
      api /legs '{"truck_id": 1, "from_city_id": 1, "to_city_id": 2, "km": 1000,
        "departed_at": "2026-12-09T06:00:00Z", "arrived_at": "2026-12-09T18:00:00Z"}' &
    done

**Right answer.** One 201 and nine 409s, promptly. The leg is valid, a truck's legs can't overlap,
and the server is otherwise idle. Ten different legs of one truck, sent together, take 0.1 s.

**What it did.** All ten waited 30 s and got 503, "it can't be done now", and `GET /legs` was empty.
That happened on every try with 10 to 60 copies, on 4 cores and Postgres 15. Fewer copies got the
right answer slowly: two usually took 1 s, three up to 9 s, four up to 14 s, and six 21 s.

It's the same with a driver's token, or if each copy has its own `idempotency-key`. Copies that
share one key are answered at once. Other trucks' legs were still saved meanwhile, and so was this
one when it was later sent alone.

### Bug 2. A dispatcher's held request changes a driver's log after their token is replaced

**Input.** A driver logs Lagos to Kano with fuel of 80,000,000, and the leg home. A dispatcher sends
`DELETE /expenses/:id` for that fuel, with the body `{}`, but holds back its last byte. The admin
replaces the dispatcher's token, and a new request with the old one gets 401. The last byte is sent
0.2 s later.

**Right answer.** 401, and no change. It takes a dispatcher to reach another person's log, so rule 10
in NOTES.md forbids it. `GET /gaps` and `GET /shipments`, held in the same way, do get 401.

**What it did.** It answered 204, and the finished trip's cost fell to 0. Held in the same way,
`POST /legs/:id/fuel` added 900,000,000 to the driver's leg, `PUT /legs/:id` changed it,
`DELETE /legs/:id` removed the leg home, and `GET /legs` and `GET /legs/:id/expenses` showed the log.

The opening is short: a replaced token's request worked when it was held for 2.2 s, but got 503 and
did nothing at 3 s or more. The author of `/gaps` also reported this bug.

### For the owner to decide

README.md or NOTES.md allows each of these. Each was tried, and could hurt a user.
- **Any driver can take another's finished trip out of the reports,** by logging a leg on the wrong
  truck. A dispatcher then sees two gaps, and neither driver sees any.
- **Neither driver sees a leg that was forgotten at a handover.** That's NOTES.md's open question.
- **A driver can delete a finished trip's receipts,** even one that a manager entered on their leg.
  So can a manager who was shut out, but kept that driver's token.
- **One driver can use up a shared trip's limit.** After their 1,997 tolls of 0 kobo, the other
  driver's fourth receipt got 409.
- **A second spelling registers again, and can't be merged.** "Port-Harcourt" got 201 beside "Port
  Harcourt", as did "KJA.123.XA" beside "KJA-123-XA". So did "Lagos" with U+FE0F or U+034F after it,
  which are invisible but aren't in category Cf.
- **Some costs fall on a load that didn't cause them.** The drive back to the yard went to the next
  trip. A return load whose 100 km detour wasn't entered had an own cost of 0.
- **A leg that's edited directly in SQL leaves its trip as it was.** With its city changed, `/gaps`
  listed a gap, but the trip stayed finished and in the lane report.

### Tried, with nothing wrong

All of it was through the running server, on Postgres.
- 5,600 random entries, corrections and deletions, 2,400 of them from 12 callers at once. Trips, the
  five reports, their pages and each caller's gaps matched a separate model written for this review.
- 900 legs saved by the first version (347ca94) and opened by this one, against that model.
- Filling a gap at its exact times, down to microseconds. Odd dates, names, filters and cursors.
- Strangers and each role, repeats under one key, one name sent 20 times at once, and 100 callers
  writing to different trucks.
- 600 receipts through two copies, one of them killed five times. None was lost or saved twice.
- A trip at every limit, and a log of 300,000 legs, where the slowest read took about 2 s.

## 2027-01-07, second review, at bf7e1fd

No new bug was found. The code hasn't changed since the review above, so its two bugs are still open.
This one looked where that didn't.

### For the owner to decide

Each was tried, and could hurt a user, but none breaks a rule in SPEC.md, README.md or NOTES.md.
- **A wait can be longer than its whole trip.** A driver logged 60 days at a customer's gate on a
  trip of six hours. The lane went from a profit of ₦400,000 to a loss of ₦6,800,000.
- **A wait to unload drops out of its lane if it's logged on a yard move.** Ten hours at the gate of
  the customer whose load had just come home were in no report until the truck's next trip finished.
  Then they were `unshipped_gate_kobo`, and the lane's break-even price still left them out.
- **A trip with no receipts yet is ranked as if it cost nothing.** Its lane came first, with a
  break-even price of 0 and no warning.
- **A shipment that's entered twice counts twice,** unless both share an `idempotency-key`. The
  lane's revenue doubled, and its break-even price fell by a third.
- **A truck that's away for 1,000 legs can't log its drive home.** That got 409. Once it next left
  home, `/gaps` listed the drive, and filling that gap got 409 too.
- **A misspelled filter is ignored,** though a misspelled field in a body gets 400.
  `/reports/totals?form=2026-01-01` counted a trip from 2020.
- **`/healthz` says "ok" while the database can't be reached,** and other routes get 503.
- **Many calls to `/gaps` at once hold up entries on a large log.** With 200,000 legs, all one
  driver's, a call took about 1 s. Thirty at once took 8 s, and a receipt waited 5 s behind them. With
  `?truck_id=`, a call took under 10 ms.

### Tried, with nothing wrong

All of it was on the built program and Postgres 15.
- **Upgrades.** Four earlier versions in turn (347ca94, 30db1e3, 49a99a3, 7b44318) saved 3,120 random
  legs, with loads and expenses, in one database. Three copies of this one upgraded it at once, and
  were killed four times. Every statement, report and gap then matched the same entries made afresh,
  and each old version refused to start. 100,000 trips, loaded in SQL, upgraded in 95 s.
- **A backup.** That mixed database gave the same answers after `pg_dump` and a restore, and after
  more entries.
- **A failing database link.** 1,200 receipts were sent while connections were cut 934 times. Each
  that got 201 was saved just once, as was each that was retried under a key. Four without a key got
  503 but were saved. The server recovered from a full outage by itself.
- **Writes on a large log.** Their speed held as 8,900 trips were entered through the routes. Among
  100,000 trips, a lone write took 15 ms or less, and reports were about as quick beside eight writers.
- **Three trips in a row at every limit,** with unequal weights. A change took 0.2 s, or 1.5 s beside
  other writers, none of whom was refused.
- **Bursts and races.** Up to 100 receipts, shipments, corrections or deletions at once on one truck,
  and 100 renames to one name. A shipment against its leg's deletion, and a first leg against a change
  of home.
- **Tokens.** Eighteen requests for reports, trips, shipments, gaps, accounts and the directory were
  held open in three ways while their token was replaced, and all got 401. A manager who replaced their
  own token from 16 connections was still shut out. A new ADMIN_TOKEN ended the old one. Bodies that
  came 20 s late under a good token were saved.
- **What README.md says the database refuses,** by 22 statements sent straight to it.
- **Input.** Unknown and repeated fields, fractions, exponents, NUL, leap seconds, the years 0 and 9999
  in a report, and a key that's reused or shared by two drivers. README.md's examples gave its figures.
