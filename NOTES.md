# Notes

## Open questions about the spec

None.

## Rules that must always hold

1. Every kobo of a finished round trip's cost is charged exactly once: to its shipments, or to
   overhead if it carried none, apart from the waits in rule 2.
2. Nobody pays for waiting at another customer's gate. A customer who had no shipment on the trip
   still pays for theirs: the wait lowers their profit, and is in no lane and not in overhead.
3. A trip's other costs, with its empty driving, are shared by weight times distance carried.
4. An unfinished trip never affects a lane's or a customer's figures or rank.
5. The figures follow from what's in the log now, whatever order it was entered or corrected in,
   apart from which of two equal shares gets an odd kobo. Two shares count as equal if they lose the
   same by rounding down, so 102 kobo shared 1 to 3 is 26 and 76, or 25 and 77.
6. A lane doesn't lose money at its break-even price, and would at one kobo less, unless that's a
   round-trip price of 0.
7. A driver sees no prices or profits, and can't see or change another driver's log. So a gap at a
   handover, which would tell where the other driver went, is shown only to dispatchers and managers.
8. A yard move's costs are charged exactly once, with the trip that follows it. A yard move is a leg
   that begins and ends in the truck's home city with no shipment aboard.
9. Logging a yard move after a finished trip's last leg never changes that trip's figures.
10. An account has at most one token that works. A request that's held open while its token is
    replaced can't go on to do anything that takes a dispatcher or a manager, such as reading or
    changing another person's log. It gets 401.
11. Once the admin has replaced a manager's token, no token that this manager obtained can read a
    price or a profit, or change an account. That leaves out any from a version in which every
    manager could issue every token.
12. No entry or correction gives a city, customer or truck a name or plate that matches another's,
    even when two requests arrive together.
13. Saved data opens with every trip and report as it was, unless it's from before yard moves.
14. For any dates, the round-trip report's profits add up to exactly the lane report's, and the own
    costs of the return and round-trip reports together add up to its costs.
15. `is_return` and `detour_km` never change a trip's legs or charges, the lane, customer or totals
    report, or anything that a driver sees.
16. Rule 5 holds for own costs and gains too, including those of trips saved before there were any.
17. A truck for which a dispatcher sees no gap has no unfinished trip, except perhaps its latest.
18. The list of gaps follows from the legs as they're logged now, whenever they were saved, and
    whatever the order of entries, corrections and deletions.
19. Of valid new legs that are sent together, and that all overlap each other but nothing saved,
    exactly one is saved, and the rest promptly get an overlap's 409. The same goes for a correction
    among them, whoever sends them, and through any number of copies of the server.
20. No driver deletes an expense that someone else entered. One that was saved before the service
    recorded that counts as entered by whoever logged its leg.

## Other rules

- A round trip begins and ends at the truck's home city, which is given when the truck is
  registered. It can't change once the truck has a leg. To move a truck to another base, give its
  old record a different plate, and register it again.
- A trip ends when the truck reaches home, or is next seen leaving it, unless that leg is a yard move
  or a shipment stays aboard. So a load that passes through home joins two round trips into one.
- A trip with a gap, where a leg doesn't begin in the city that the last one reached, is unfinished
  until the missing leg is logged.
- `/gaps` lists a gap before each leg that doesn't begin where its truck's previous leg ended, or at
  home if it's the first. That includes yard moves, legs of different trips, and gaps of no time. The
  latest `latest_arrival` comes first, and then the higher `next_leg_id`.
- A driver sees a gap only if they logged the legs on both sides of it, or it's before a truck's first
  leg and they logged that. A stretch in which someone else logged a leg is never a gap of theirs, so
  their list, like a refusal, can tell them that a truck was busy, but not where it went.
- A leg may begin and end in one city. Within the home city, one with a shipment aboard can end a
  trip, or be one by itself.
- A trip's id is that of its earliest logged leg, so it can change when trips join or split.
- A leg is logged after it's driven: it can't arrive over 10 minutes from now, or depart before 1970.
- A leg lasts at most 60 days of 24 hours. A longer one that's already saved stays, and can take
  expenses and shipments or be deleted, but a correction has to bring it within the limit.
- Any driver may log a leg on any truck, but a truck's legs can't overlap in time. So one driver's
  leg can leave a gap in another's finished trip, which is then out of the reports until it's mended.
- Apart from rule 10, a request that began just before its token was replaced may still succeed.
- A refusal can tell a driver that a truck was busy at some time, that a shipment begins or ends on
  their own leg, or that a trip is at a limit.
- A correction can't move a leg to another truck, or past another of its truck's legs.
- A leg can't be deleted while it has expenses, or while a shipment begins or ends on it.
- A shipment rides on each of one truck's legs from its first to its last. Its lane is from where
  the first begins to where the last ends.
- A trip costs its fuel, tolls and waiting. Wages, tyres and depreciation don't count, so a
  break-even price doesn't cover them.
- Each truck has a waiting rate per hour, which a manager sets. A wait costs that rate at the time
  that it's logged. A later rate doesn't change it.
- A wait with no customer, as at a checkpoint, is shared like fuel.
- A gate wait is shared, by weight times distance, among that customer's shipments that were aboard
  on its leg. If none was, it's shared among all of theirs on the trip.
- Odd kobo go to the shares that lost the most by rounding down, and then to the shipment that was
  attached first.
- `empty_kobo` is a shipment's share of the shared costs, times the part of its trip's distance that
  was driven empty. It doesn't matter on which leg the fuel was bought.
- A shipment's `is_return` is true, false or unset, which is shown as null. Its `detour_km` is 0 to
  10,000. Left out or null, even in a correction, they're unset and 0.
- A shipment is a return load if `is_return` is true, or if that's unset and it goes from another
  city to the truck's home. The others are main loads. If that leaves a trip no main load, all its
  shipments are main loads.
- A return load pays the trip's shared costs times its detour, over the trip's km or the sum of the
  return loads' detours, whichever is more, rounded down. The main loads share the rest by weight
  times distance, and their detours are ignored. A shipment's own cost is that plus its gate waits.
- A return load's gain is its price less its own cost. The sum of a trip's gains is shared among its
  main loads by weight times distance. A negative sum is shared as if positive, and then negated.
- A lane's floor is its own cost over its shipments, rounded up. Its round-trip profit is its revenue,
  less its own cost, plus its gain, and its round-trip break-even price is never below 0.
- Ranks go by total profit, or by gain for return loads, and equal ones share a rank, as in 1, 1, 3.
- Each page of a ranking shows the figures as they then are. A row whose own profit changes between
  two pages may be on both or on neither, and every other row is on just one.
- A 401 or a 403 comes before the 400 for an unknown query name, whose code is `unknown_name`. A route
  that isn't a list or a report ignores its query. An empty filter or `after` counts as left out, but
  an empty `limit` gets 400.
- Break-even prices are averages over the lane's shipments, rounded up. They include gate waits.
- The books are never closed. A late receipt or a correction changes a finished trip, and so the
  reports for its dates, however old it is.
- A report's dates include both ends, and go by the day that a trip ended in Nigeria (UTC+1).
- The totals' cost is that of all the lanes, plus `overhead_kobo` and `unshipped_gate_kobo`.
- Two cities' or two customers' names are compared without their invisible characters (Unicode's
  category Cf). Then any run of spaces, of any kind, counts as one, and case, outer spaces and how an
  accent was typed are ignored. Plates also ignore every kind of space and dash. A name or a plate
  with nothing left to compare gets 400. Each is shown as it was entered, less its outer spaces.
- Saved records whose names or plates match are all kept. That name or plate stays taken while any
  of them has it, and each can be given a free one. Each can also be corrected if its name or plate
  is sent just as it's shown. Any other spelling of it gets 409.
- An entry is at most ₦1 billion, 10,000 km, 200 tonnes or 60 days, and a waiting rate ₦500,000 an
  hour. A price may be 0, but a weight or a distance may not.
- A trip has at most 1,000 legs, 500 shipments and 2,000 expenses. Its yard moves count. A change
  that would pass one of those gets 409, even deleting a shipment, if that makes a yard move. So a
  truck with 1,000 yard moves in a row can log no more until one is deleted or given a shipment.
- If the upgrade to yard moves took an old trip past a limit, that trip's size is its truck's limit.
- `/healthz` follows the database's going or coming back within 10 seconds, with no restart. It stays
  200 if the database can be reached but slow requests hold all of the server's connections.
