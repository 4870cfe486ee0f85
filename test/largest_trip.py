#!/usr/bin/env python3
"""Fills one round trip to every limit, with the largest amounts, and then tries to pass each."""
import sys

sys.dont_write_bytecode = True
from service import leg, running

LEGS, SHIPMENTS, EXPENSES = 1000, 500, 2000
PRICE, WAIT_COST = 100_000_000_000, 72_000_000_000

with running() as client:
    lagos, kano = (client.add("/cities", name=name) for name in ["Lagos", "Kano"])
    customer = client.add("/customers", name="Cement Co")
    truck = client.add("/trucks", plate="T", home_city_id=lagos, waiting_kobo_per_hour=50_000_000)
    legs = [client.add("/legs", **leg(truck, kano if n else lagos, kano, 2 * n, km=10_000))
            for n in range(LEGS - 1)]
    shipment = dict(customer_id=customer, first_leg_id=legs[0], last_leg_id=legs[-1],
                    weight_kg=200_000, price_kobo=PRICE)
    for _ in range(SHIPMENTS):
        client.add("/shipments", **shipment)
    for n in range(EXPENSES):
        client.add(f"/legs/{legs[n % len(legs)]}/waits", minutes=86_400, customer_id=customer)
    client.add("/legs", **leg(truck, kano, lagos, 2 * LEGS, km=10_000))

    for path, body in [
        ("/legs", leg(truck, kano, kano, 1, km=1)),
        ("/shipments", shipment),
        (f"/legs/{legs[0]}/fuel", dict(kobo=1)),
    ]:
        assert client.call("POST", path, body, expect=409)["code"] == "trip_too_large"

    statement = client.call("GET", f"/trips/{legs[0]}")
    assert len(statement["legs"]) == LEGS and len(statement["charges"]) == SHIPMENTS
    [lane] = client.call("GET", "/reports/lanes")["items"]
    assert lane["profit_kobo"] == SHIPMENTS * PRICE - EXPENSES * WAIT_COST, lane
