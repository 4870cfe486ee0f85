#!/usr/bin/env python3
"""Sends a fleet's log to two copies of the server at once, shuffled, and checks the books."""
import random
import sys
from concurrent.futures import ThreadPoolExecutor

sys.dont_write_bytecode = True
from service import leg, running

# That's 3,000 writes, which is enough to show if a few in a thousand give up after conflicts.
TRUCKS, TRIPS_EACH = 20, 25

with running(0) as first, running(1) as second:
    lagos, kano = (first.add("/cities", name=name) for name in ["Lagos", "Kano"])
    customer = first.add("/customers", name="Cement Co")
    trucks = [first.add("/trucks", plate=f"T{n}", home_city_id=lagos, waiting_kobo_per_hour=6000)
              for n in range(TRUCKS)]

    def enter(job):
        truck, hour = job
        client = [first, second][(truck + hour // 2) % 2]
        is_outbound = hour % 2 == 0
        cities = (lagos, kano) if is_outbound else (kano, lagos)
        leg_id = client.add("/legs", **leg(truck, *cities, hour, km=1000))
        client.add(f"/legs/{leg_id}/fuel", kobo=400)
        if is_outbound:
            client.add(f"/legs/{leg_id}/waits", minutes=1, customer_id=customer)
            client.add("/shipments", customer_id=customer, first_leg_id=leg_id, last_leg_id=leg_id,
                       weight_kg=30_000, price_kobo=1000)

    jobs = [(truck, hour) for truck in trucks for hour in range(2 * TRIPS_EACH)]
    random.Random(1).shuffle(jobs)
    with ThreadPoolExecutor(12) as pool:
        list(pool.map(enter, jobs))

    trips = TRUCKS * TRIPS_EACH
    [lane] = second.call("GET", "/reports/lanes")["items"]
    assert (lane["shipments"], lane["profit_kobo"]) == (trips, 100 * trips), lane
    assert (lane["empty_kobo"], lane["gate_kobo"]) == (400 * trips, 100 * trips), lane
    assert lane["break_even_kobo_per_shipment"] == 900, lane
    assert first.call("GET", "/trips?is_finished=false")["items"] == []
    assert first.call("GET", "/gaps")["items"] == []
