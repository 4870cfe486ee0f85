# Notes

## Open questions about the spec

None.

## Rules that must always hold

1. Every kobo of a finished round trip's cost, including that of the yard moves before it, is charged
   exactly once: to its shipments, or to overhead if it carried none, apart from the waits in rule 2.
2. Nobody pays for waiting at another customer's gate. A customer who had no shipment on the trip
   still pays for theirs: the wait lowers their profit, and is in no lane and not in overhead.
3. A trip's other costs, with its empty driving, are shared by weight times distance carried.
4. An unfinished trip never affects a lane's or a customer's figures or rank. That includes a yard
   move after a finished trip's last leg, and logging one never changes that trip's figures.
5. Every figure, including own costs and gains, and the list of gaps follow from what's in the log
   now, whichever version saved it and whatever the order of entries, corrections and deletions. The
   exception is which of two equal shares gets an odd kobo. Two shares count as equal if they lose the
   same by rounding down, so 102 kobo shared 1 to 3 is 26 and 76, or 25 and 77.
6. A lane doesn't lose money at its break-even price, and would at one kobo less, unless that's a
   round-trip price of 0.
7. For any dates, the round-trip report's profits add up to exactly the lane report's, and the own
   costs of the return and round-trip reports together add up to its costs.
8. `is_return` and `detour_km` never change a trip's legs or charges, the lane, customer or totals
   report, or anything that a driver sees.
9. A truck for which a dispatcher sees no gap has no unfinished trip, except perhaps its latest.
10. A driver sees no prices or profits, and can't see or change another driver's log, even by seeing a
    gap at a handover. Nor can they delete an expense that someone else entered. One that was saved
    before the service recorded that counts as entered by whoever logged its leg.
11. An account has at most one token that works. A request that's held open while its token is
    replaced can't go on to do anything that takes a dispatcher or a manager, such as reading or
    changing another person's log. It gets 401.
12. Once the admin has replaced a manager's token, no token that this manager obtained can read a
    price or a profit, or change an account. That leaves out any from a version in which every
    manager could issue every token.
13. No entry or correction gives a city, customer or truck a name or plate that matches another's,
    even when two requests arrive together.
14. Of valid new legs that are sent together, and that all overlap each other but nothing saved,
    exactly one is saved, and the rest promptly get an overlap's 409. The same goes for a correction
    among them, whoever sends them, and through any number of copies of the server.
15. Saved data opens with every trip and report as it was, unless it's from before yard moves.

## Other rules

These are the ones that neither SPEC.md nor README.md gives.

### Trucks, legs and trips
- A truck's home can't change once it has a leg. To move a truck to another base, give its old record
  a different plate, and register it again.
- A leg may begin and end in one city. Within the home city, one with a shipment aboard can end a
  trip, or be one by itself.
- A leg is logged after it's driven: it can't arrive over 10 minutes from now, or depart before 1970.
- A correction can't move a leg to another truck, or past another of its truck's legs.
- A leg can't be deleted while it has expenses, or while a shipment begins or ends on it.
- A trip's id is that of its earliest logged leg, so it can change when trips join or split.
- A gap is listed even beside a yard move or between two trips. The latest `latest_arrival` comes
  first, and then the higher `next_leg_id`.

### Costs and reports
- A wait costs its truck's rate at the time that it's logged. A later rate doesn't change it.
- Odd kobo go to the shares that lost the most by rounding down, and then to the shipment that was
  attached first.
- Null clears `is_return` or `detour_km`, just as leaving it out does. They're then shown as
  null and 0.
- A main load's detour is ignored.
- The sum of a trip's gains is shared among its main loads by weight times distance. A negative sum
  is shared as if positive, and then negated.
- Ranks go by total profit, or by gain for return loads, and equal ones share a rank, as in 1, 1, 3.
- Each page of a ranking shows the figures as they then are. A row whose own profit changes between
  two pages may be on both or on neither, and every other row is on just one.
- A report's dates include both ends, and go by the day that a trip ended in Nigeria (UTC+1).

### Names and plates
- How an accent was typed is ignored. A name or a plate with nothing left to compare gets 400. Each is
  shown as it was entered, less its outer spaces.
- If an upgrade leaves several records with one name or plate, it stays taken while any of them has
  it, and each can be given a free one. Each can also be corrected if its name or plate is sent just
  as it's shown. Any other spelling of it gets 409.

### Limits
- An entry is at most ₦1 billion, 10,000 km, 200 tonnes or 60 days of 24 hours, and a waiting rate
  ₦500,000 an hour. A price or a detour may be 0, but a weight or a leg's distance may not.
- A leg of over 60 days that's already saved stays, and can take expenses and shipments or be
  deleted, but a correction has to bring it within the limit.
- A trip has at most 1,000 legs, 500 shipments and 2,000 expenses. Its yard moves count. A change
  that would pass one of those gets 409, even deleting a shipment, if that makes a yard move. So a
  truck with 1,000 yard moves in a row can log no more until one is deleted or given a shipment.
- If the upgrade to yard moves took an old trip past a limit, that trip's size is its truck's limit.

### Requests
- Apart from rule 11, a request that began just before its token was replaced may still succeed.
- A refusal can tell a driver that a truck was busy at some time, that a shipment begins or ends on
  their own leg, or that a trip is at a limit. Their list of gaps can also tell them that it was busy,
  since a stretch in which someone else logged a leg is never a gap of theirs.
- A 401 or a 403 comes before the 400 for an unknown query name, whose code is `unknown_name`. A route
  that isn't a list or a report ignores its query. An empty filter or `after` counts as left out, but
  an empty `limit` gets 400.
- `/healthz` follows the database's going or coming back within 10 seconds, with no restart. It stays
  200 if the database can be reached but slow requests hold all of the server's connections.
