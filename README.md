# Truck Lane Profits

This service tells a haulier which lanes and customers make money, once they're charged for the empty
driving and waiting that their loads caused. A *lane* is a pair of cities in one direction. The
service has an HTTP API, and keeps its data in Postgres.

Drivers log each drive as a *leg*, with its fuel, tolls and waiting. Dispatchers attach shipments and
their prices, and managers read the reports. Entries can come late or in any order, and can be
corrected. Money is in kobo, of which there are 100 to the naira.

A truck's legs from its home city back to it are a *round trip*. Once a trip is finished, a wait at a
customer's gate goes to that customer, and all its other costs are shared among its shipments by
weight times distance carried. If it carried nothing, those other costs are overhead.

A leg within the home city with no shipment aboard is a *yard move*, such as the drive from the yard
to a customer's gate. It never ends a trip: it's empty driving in the same trip as the truck's next
leg, and yard moves that nothing follows yet are an unfinished trip.

Read [Limits on the figures](#limits-on-the-figures) before you set a price by a report.
[How sure it is](#how-sure-it-is) says what's proved and what's only tested. NOTES.md has the finer
rules, and AGENTS.md says how to work on the code.

## Running it

You need Postgres 14 or later, and the examples need bash, openssl and curl 7.82 or later. Export
DATABASE_URL as the address of an empty database, such as `postgres://user:password@localhost/lanes`.
Then build the program and start it. ADMIN_TOKEN is a secret of 16 bytes or more for the *admin*, who
is the first manager.

    stet build
    export ADMIN_TOKEN=$(openssl rand -hex 16)
    tmp/main &
    curl -s --retry 5 --retry-connrefused 127.0.0.1:8080/healthz; echo

The program creates its tables, and listens on 127.0.0.1:8080 unless HOST or PORT is set. The last
command waits for that, and prints `ok`. **tmp/main won't start elsewhere without the TLS helper that's
built beside it,** so copy tmp/stet-tls-* into the same folder.

The admin registers two cities, a customer and a truck. Each list's ids count from 1.

    api() { curl -s "127.0.0.1:8080$2" -H "Authorization: Bearer $1" ${3:+--json "$3"}; echo; }
    admin() { api "$ADMIN_TOKEN" "$@"; }
    admin /cities '{"name": "Lagos"}'
    admin /cities '{"name": "Kano"}'
    admin /customers '{"name": "Cement Co"}'
    admin /trucks '{"plate": "KJA-123-XA", "home_city_id": 1, "waiting_kobo_per_hour": 500000}'

The admin then adds a driver, who gets account 2, and issues their token. It's shown only once.

    admin /accounts '{"name": "Musa", "role": "driver"}'
    DRIVER_TOKEN=$(admin /accounts/2/token '{}' | cut -d '"' -f 4)
    driver() { api "$DRIVER_TOKEN" "$@"; }

The driver logs a leg from Lagos to Kano, its fuel, ten hours at the customer's gate and the empty
drive home.

    driver /legs '{"truck_id": 1, "from_city_id": 1, "to_city_id": 2, "km": 1000,
      "departed_at": "2026-12-01T06:00:00+01:00", "arrived_at": "2026-12-02T18:00:00+01:00"}'
    driver /legs/1/fuel '{"kobo": 80000000}'
    driver /legs/1/waits '{"minutes": 600, "customer_id": 1}'
    driver /legs '{"truck_id": 1, "from_city_id": 2, "to_city_id": 1, "km": 1000,
      "departed_at": "2026-12-03T06:00:00+01:00", "arrived_at": "2026-12-04T12:00:00+01:00"}'

The admin attaches the load, as a dispatcher would, and asks for the lane report.

    admin /shipments '{"customer_id": 1, "first_leg_id": 1, "last_leg_id": 1,
      "weight_kg": 30000, "price_kobo": 120000000}'
    admin /reports/lanes

The lane made ₦350,000, and would break even at ₦850,000 a load.
`empty_kobo` and `gate_kobo` are parts of `cost_kobo`.

    {"items":[{"rank":1,"from_city_id":1,"from_city":"Lagos","to_city_id":2,"to_city":"Kano",
      "shipments":1,"weight_kg":30000,"revenue_kobo":120000000,"cost_kobo":85000000,
      "empty_kobo":40000000,"gate_kobo":5000000,"profit_kobo":35000000,
      "break_even_kobo_per_shipment":85000000,"break_even_kobo_per_tonne":2833334}]}

## Which report answers which question

| Question | Report |
|-|-|
| Which lanes, or customers, pay for their share of all the driving? | `/reports/lanes`, `/reports/customers` |
| The truck is coming home anyway. What is a load worth, and how low may its price go? | `/reports/returns` |
| Is it worth sending a truck there, counting what it brings home, and at what price? | `/reports/round-trips` |
| What did the fleet earn, after overhead? | `/reports/totals` |

A *return load* is a shipment from another city to the truck's home, and the rest are *main loads*.
A dispatcher can overrule that with a shipment's `is_return`, but if that leaves a trip no main load,
all its shipments are main loads. A return load pays only for its gate waits and its `detour_km`, the
extra distance driven because of it. The main loads pay their own gate waits, and all the rest of the
shared costs. What a load pays in this way is its *own cost*. A return load's price less that is its
*gain*, which is also credited to the trip's main loads.

Add a ₦300,000 load home to the trip above, which lifts its profit from ₦350,000 to ₦650,000:

    admin /customers '{"name": "Grain Co"}'
    admin /shipments '{"customer_id": 2, "first_leg_id": 2, "last_leg_id": 2,
      "weight_kg": 30000, "price_kobo": 30000000}'
    admin /reports/returns
    admin /reports/round-trips

The lane report charges that load half the fuel, and shows Kano to Lagos losing ₦100,000. **Don't drop
a return load on that figure.** The returns report shows that its whole price is gain. Any price
above the floor adds to the profit:

    {"items":[{"rank":1,"from_city_id":2,"from_city":"Kano","to_city_id":1,"to_city":"Lagos",
      "shipments":1,"revenue_kobo":30000000,"own_cost_kobo":0,"gain_kobo":30000000,
      "floor_kobo_per_shipment":0}]}

The round-trip report shows what going to Kano earns. The load out needs ₦850,000 to cover its own
cost, and ₦550,000 to break even while such loads come home. `with_return` counts the shipments that
had one.

    {"items":[{"rank":1,"from_city_id":1,"from_city":"Lagos","to_city_id":2,"to_city":"Kano",
      "shipments":1,"revenue_kobo":120000000,"own_cost_kobo":85000000,"gain_kobo":30000000,
      "with_return":1,"profit_kobo":65000000,"floor_kobo_per_shipment":85000000,
      "break_even_kobo_per_shipment":55000000}]}

A lane's profit here is its revenue, less its own cost, plus its gain. These profits add up to the
lane report's.

## Limits on the figures

The reports know only what was entered.
- **Break-even prices leave out wages, tyres and depreciation,** since a trip costs just its fuel,
  tolls and waiting. They're averages over a lane's shipments, and include gate waits.
- **A trip with no receipts yet is ranked as if it cost nothing.**
- **The books are never closed.** A late receipt or a correction changes a finished trip, and so the
  reports for its dates, however old it is.
- **A wait has no time of its own,** only its minutes, so it can be longer than its trip.
- **A shipment that's entered twice counts twice,** unless both requests share an `idempotency-key`.
- **One forgotten leg keeps its whole trip out of the reports.** Any driver may log a leg on any
  truck, so a leg on the wrong one can do the same to someone else's trip. The next section shows how
  to find these.

The log can't tell why a truck went somewhere, so a cost can miss the load that caused it.
- **An empty drive back to the yard after unloading is charged to the next trip.**
- **A wait to unload that's logged on a yard move misses its lane.** The shipment should end on that
  leg, so make it the shipment's `last_leg_id`.
- **A detour that nobody entered falls on the main loads,** as does the extra fuel that a return
  load's weight burns. Either makes a return load look better than it is.
- **Some costs are in no lane.** They are overhead, and the gate waits of customers with no shipment
  on the trip, which still lower those customers' profits. The totals' cost is that of all the lanes
  plus these two, which it shows as `overhead_kobo` and `unshipped_gate_kobo`.

A city or a customer that's registered twice has two sets of figures, and records can't be merged.
- **Another spelling is a different name,** so "Port-Harcourt" can be added beside "Port Harcourt".
- **Names and plates ignore only the invisible characters in Unicode's category Cf,** so not U+FE0F or
  U+034F. Two names can therefore look the same and still be different.

## Finding and filling a gap

`GET /gaps` lists each leg that's missing, latest first. There's a *gap* before a leg that doesn't
begin where its truck's previous leg ended, or before a truck's first leg if that doesn't begin at
home. A truck that's just still on the road has none. Say that the truck above goes to Kano again,
and is next seen leaving Abuja:

    admin /cities '{"name": "Abuja"}'
    driver /legs '{"truck_id": 1, "from_city_id": 1, "to_city_id": 2, "km": 1000,
      "departed_at": "2026-12-07T06:00:00Z", "arrived_at": "2026-12-08T18:00:00Z"}'
    driver /legs '{"truck_id": 1, "from_city_id": 3, "to_city_id": 1, "km": 750,
      "departed_at": "2026-12-11T06:00:00Z", "arrived_at": "2026-12-11T18:00:00Z"}'
    driver '/gaps?truck_id=1'

The drive from Kano to Abuja is missing. Before a first leg, `earliest_departure` and
`previous_leg_id` would be null.

    {"items":[{"truck_id":1,"from_city_id":2,"to_city_id":3,
      "earliest_departure":"2026-12-08T18:00:00.000Z","latest_arrival":"2026-12-11T06:00:00.000Z",
      "previous_leg_id":3,"next_leg_id":4}]}

To fill the gap, log that drive, as one leg or several, at or between those two times:

    driver /legs '{"truck_id": 1, "from_city_id": 2, "to_city_id": 3, "km": 450,
      "departed_at": "2026-12-09T06:00:00Z", "arrived_at": "2026-12-09T18:00:00Z"}'

If a city was mistyped, and there was no such drive, correct that leg with `PUT /legs/:id` instead. If
the two times are equal, no leg fits between them, so first correct the one that's wrong.

Dispatchers and managers see every gap. **A driver sees none that's next to someone else's leg,**
since it would show where that leg went. So a dispatcher has to find a leg that was forgotten at a
handover.

## Routes

A dispatcher may do all that a driver may, and a manager all that a dispatcher may. Each sends their
token as a bearer token. A driver reaches only the legs that they logged, and those legs' expenses.
They see all of those expenses, but get 403 for deleting one that somebody else entered.

| Who | Route | Body or query |
|-|-|-|
| Driver | `GET /cities`, `/customers`, `/trucks` | |
| | `GET /legs`, `/gaps` | `?truck_id=` |
| | `POST /legs`, `PUT /legs/:id` | `truck_id`, `from_city_id`, `to_city_id`, `km`, `departed_at` and `arrived_at` |
| | `DELETE /legs/:id` | |
| | `POST /legs/:id/fuel`, `/legs/:id/tolls` | `kobo` |
| | `POST /legs/:id/waits` | `minutes`, and `customer_id` if it was at their gate |
| | `GET /legs/:id/expenses`, `DELETE /expenses/:id` | |
| Dispatcher | `POST /cities`, `/customers`, `PUT /cities/:id`, `/customers/:id` | `name` |
| | `GET /shipments` | `?customer_id=` |
| | `POST /shipments`, `PUT /shipments/:id` | `customer_id`, `first_leg_id`, `last_leg_id`, `weight_kg` and `price_kobo`, and optionally `is_return` and `detour_km`. A `PUT` without those two clears them |
| | `DELETE /shipments/:id` | |
| | `GET /trips` | `?truck_id=&is_finished=` |
| | `GET /trips/:id`, with its legs, expenses, shipments, charges, and `loads` with their own costs and gains | |
| Manager | `GET /reports/lanes`, `/reports/returns`, `/reports/round-trips`, `/reports/customers`, `/reports/totals` | `?from=2026-12-01&to=2026-12-31`, both optional |
| | `POST /trucks`, `PUT /trucks/:id` | `plate`, `home_city_id` and `waiting_kobo_per_hour` |
| | `GET /accounts` | |
| | `POST /accounts` | `name`, and a `role` of `driver`, `dispatcher` or `manager` |
| | `POST /accounts/:id/token`, which also ends that account's last token | |

A shipment rides on each of one truck's legs from its first to its last. Its lane is from where the
first begins to where the last ends.

Account 1 is the admin's, and its only token is ADMIN_TOKEN. To replace that, change the setting and
restart every copy. Only the admin may add a manager or a dispatcher, or issue one's token. Other
managers get 403 for that, but may add drivers, issue drivers' tokens and replace their own.

**To shut a manager out,** the admin calls `POST /accounts/:id/token` for their account, and throws
the new token away. They may have kept drivers' tokens, or anyone's from a version in which every
manager could issue every token. Those go on working, and must be replaced one by one in the same
way. Do the managers' first, since one of those could issue drivers' tokens again. `GET /accounts`
lists every account, including any that they added.

A city's or a customer's name gets 409 if it differs from another's only in case, invisible
characters of category Cf, or the kind or number of spaces between or around its words. Plates also
ignore dashes and spaces altogether.

Every list, and every report but the totals, has pages, and so also takes `after` and `limit`. A page
has up to `limit` `items`, which is 1 to 100 and by default 100, and a `next` to pass as `?after=` if
there are more. **A list or a report answers 400 to any query name that it doesn't take,** even with an
empty value, and the error gives that name. Case matters.

Amounts are whole kobo, km, kg and minutes. Send an `idempotency-key` header with a write, and a retry
within a day won't enter it twice.

`GET /healthz` needs no token. It answers `ok` while the database can be reached, and otherwise 503,
with no detail. If the database has gone silent, that answer takes about 4 seconds.

## Upgrading

Stop every old copy before you start a new version, and don't expect the old one to start on that
database again. Choose a quiet time, because the new version brings the saved data up to date before
it listens. Depending on the old version, it regroups the logs around their yard moves, works out own
costs, which takes about 90 s for 100,000 trips, and checks every trip against any new rule of the
database. If it's interrupted, the next start carries on from where it was. Every city, customer and
truck is kept, even if their names now match. An expense that was saved before the service recorded
who entered it counts as entered by whoever logged its leg, so **a driver can still delete one that
the office entered back then.**

## How sure it is

`stet prove --thorough` checks the proofs. `stet test --thorough --scripts` runs all the tests, and
needs Postgres, `psql` and Python 3.

### Proved
The proofs cover how legs are grouped into trips, and how amounts are worked out. Reading the log,
saving the results, working out gains and adding up the reports are only tested. So is whether a
request gets an answer at all.

Trips:
- Each leg is in exactly one trip, along with all that was logged on it. No shipment is split between
  two trips, and no kobo is lost between them or counted in both.
- A trip ends just when the truck reaches home or is next seen leaving it, unless that leg is a yard
  move or a shipment stays aboard. The last trip ends with the log.
- Yard moves come only at the start of a trip, and each is in the same trip as the next leg, if there
  is one. Logging one after a finished trip leaves that trip as it was.
- A trip is finished just when its legs lead from home to home with no gap, and the last isn't a
  yard move. Only then is it charged.
- If a truck's log has no gap, each of its trips is finished, except perhaps the latest. That `/gaps`
  lists every gap is only tested.
- After a change, regrouping just the trips around it gives the same result as regrouping the truck's
  whole log. Those trips have to include the unchanged leg on each side, if there is one. Finding
  them is only tested.

Charges, as in the lane, customer and totals reports:
- A finished trip's charges add up to its expenses exactly, and none is negative.
- Each customer is charged exactly the waiting at their own gate.
- A gate wait is shared among that customer's shipments that were aboard on its leg, or all of theirs
  on the trip if none was. Each pays by weight times distance, to within a kobo for each wait. No
  other shipment pays any of it.
- Each shipment pays its share of the other costs by weight times distance, to within a kobo.
- A shipment's `empty_kobo` is that share times the fraction of the trip's distance that was driven
  empty, to the nearest kobo.
- There's overhead only if the trip carried nothing. The only other charge without a shipment is a
  gate wait for a customer who had none on the trip.
- A wait costs its minutes at the hourly rate, to the nearest kobo.
- Each of a lane's two break-even prices is the lowest that covers the cost in its row.

Own costs, as in the returns and round-trip reports:
- Return loads are told from main loads by the rule under "Which report answers which question". A
  trip with any load has a main one.
- A return load pays the shared costs times its detour, over the trip's km or all the return loads'
  detours if those are more, rounded down. So it never pays more for a km than the trip did.
- The main loads share the rest by weight times distance, to within a kobo. Together, a trip's loads
  pay its shared costs exactly, and none pays less than nothing.
- A floor is the lowest price that covers the own cost in its row. A round trip's break-even is the
  lowest price of 0 or more that covers the own cost less the gain in its row.

### Checked as it runs
The database refuses a commit, from any route or program, unless:
- A truck's legs don't overlap, each leg is in a trip, and a trip's cost is the sum of its expenses.
- A finished trip's charges add up to its cost, and an unfinished trip has none.
- Each shipment of a finished trip has one charge, on that trip and to its customer, and the trip has
  none for any other shipment.
- On a finished trip, each customer's gate charges equal the waits at their gate.
- A new or changed name or plate has a key that no other in its list has. The server works that key
  out, and the database takes it on trust.

It doesn't check how legs are grouped, whether a trip is rightly called finished, the size of each
share, or own costs. So if another program changes a leg's cities or distance, or a shipment's weight,
`is_return` or detour, the old figures stay until that trip is next changed through a route.

### Only tested
- **The saved trips and the reports follow from the log.** That covers finding, reading and saving the
  trips around a change, who gets an odd kobo, and the reports' sums, ranks and dates. After each of
  many random entries, corrections and deletions, the trips and the reports are compared, figure for
  figure, with a plain model that works from the whole log. The corrections move legs in time, and
  shipments between trips.
- **Gains are rightly worked out and shared, and an own cost includes its gate waits.** That's done in
  SQL. The same model covers it, and its charges and three other reports ignore `is_return` and
  `detour_km`. After each entry, the round-trip profits, and the two reports' own costs, also have to
  add up to the lane report's profits and costs.
- **Every gap is listed, and each driver sees just their own.** That's also done in SQL, and compared
  with that model. After each entry, a truck with an unfinished trip before its latest has to have a
  gap listed.
- **No reply to a driver depends on a price,** on `is_return` or `detour_km`, or on where
  another driver went and what they spent. A scene is played twice with just that changed, and all
  of the driver's replies, refusals included, have to be the same. How long a reply takes isn't
  compared, and the scene stays within a trip's limits, whose refusal does depend on others' legs.
  Besides, src/access.stet gives a driver's request only a view of shipments that has no price, and
  `stet test` refuses a statement that asks that view for one.
- **Changes that are sent together get prompt answers.** Up to 60 overlapping legs, and random
  mixes of every kind of change to one truck's log, go at once to one or two copies of the built
  program. Each burst has 5 seconds, and Postgres must count no deadlock.
- **A replaced token reaches nobody's log.** A request to each route that needs a token, but for
  the lists of cities, customers and trucks, is held open while its token is replaced. Besides, a
  handler gets legs and expenses from src/access.stet only for a caller whose token was tested again
  once the request's body had arrived.

Other tests cover who may do what, ending a token, shutting a manager out, which names match, paging
while figures change, the limits on an entry, upgrading old data, races, crashes, two copies of the
server at once, a trip at every limit, who may delete an expense, which query names each list takes,
and the health check during outages.
