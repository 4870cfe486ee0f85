# Notes

## Open questions about the spec

1. **Who pays for a wait at the gate of a customer who had no shipment on that trip,** as when a
   load is called off after the truck has queued for it? The spec gives every kobo to shipments or
   to overhead, and it also gives a gate wait to that customer alone. Both can't hold here. The
   customer pays: the wait lowers their profit, and is in no lane and not in overhead.
2. **What does waiting cost?** The spec gives no price. Each truck has a rate per hour, which a
   manager sets.
3. **Where does a round trip begin and end?** At the truck's home city, which is given when the
   truck is registered. It can't change once the truck has a leg. To move a truck to another
   base, give its old record a different plate, and register it again.
4. **Do wages, tyres and depreciation count?** Not now. A trip costs its fuel, tolls and waiting,
   so a break-even price covers only those.
5. **Are the books ever closed?** Not now. A late receipt or a correction changes a finished trip,
   and so the reports for its dates, however old it is.

## Rules that must always hold

1. Every kobo of a finished round trip's cost is charged exactly once: to its shipments, or to
   overhead if it carried none (but see question 1).
2. Nobody pays for waiting at another customer's gate.
3. A trip's other costs, with its empty driving, are shared by weight times distance carried.
4. An unfinished trip never affects a lane's or a customer's figures or rank.
5. The figures follow from what's in the log now, whatever order it was entered or corrected in.
6. A lane doesn't lose money at its break-even price, and would at one kobo less.
7. A driver sees no prices or profits, and can't see or change another driver's log.
