#!/usr/bin/env python3
"""Fills one round trip to every limit, with the largest amounts, and then tries to pass each."""
import sys

sys.dont_write_bytecode = True
from service import leg, running

LEGS, SHIPMENTS, EXPENSES = 1000, 500, 2000
PRICE, WAIT_COST = 100_000_000_000, 72_000_000_000

with running() as client:
    lagos, kano = (client.add("/cities", name=name) for name in ["Lagos", "Kano"])
    customer = client.add("/customers", name="Cement Co")
    truck = client.add("/trucks", plate="T", home_city_id=lagos, waiting_kobo_per_hour=50_000_000)
    across_town = client.add("/legs", **leg(truck, lagos, lagos, -4, km=1))
    parcel = dict(customer_id=customer, first_leg_id=across_town, last_leg_id=across_town,
                  weight_kg=1, price_kobo=0)
    parcel_id = client.add("/shipments", **parcel)
    legs = [client.add("/legs", **leg(truck, kano if n else lagos, kano, 2 * n, km=10_000))
            for n in range(LEGS - 1)]
    shipment = dict(customer_id=customer, first_leg_id=legs[0], last_leg_id=legs[-1],
                    weight_kg=200_000, price_kobo=PRICE)
    half = SHIPMENTS // 2
    for n in range(SHIPMENTS):
        last_id = client.add("/shipments", **shipment, is_return=n < half, detour_km=10_000)
    for n in range(EXPENSES):
        client.add(f"/legs/{legs[n % len(legs)]}/waits", minutes=86_400, customer_id=customer)
    client.add("/legs", **leg(truck, kano, lagos, 2 * LEGS, km=10_000))

    for path, body in [
        ("/legs", leg(truck, kano, kano, 1, km=1)),
        ("/legs", leg(truck, lagos, lagos, -2, km=1)),
        ("/shipments", shipment),
        (f"/legs/{legs[0]}/fuel", dict(kobo=1)),
    ]:
        assert client.call("POST", path, body, expect=409)["code"] == "trip_too_large"

    # Without its parcel, the leg before the trip would be a yard move, and one leg too many.
    assert client.call("DELETE", f"/shipments/{parcel_id}", expect=409)["code"] == "trip_too_large"
    client.call("PUT", f"/shipments/{parcel_id}", dict(parcel, price_kobo=1))

    # A yard move after the trip is no part of it.
    client.add("/legs", **leg(truck, lagos, lagos, 2 * LEGS + 2, km=1))

    statement = client.call("GET", f"/trips/{legs[0]}")
    assert len(statement["legs"]) == LEGS and len(statement["charges"]) == SHIPMENTS
    [town, lane] = client.call("GET", "/reports/lanes")["items"]
    assert town["profit_kobo"] == 1, town
    assert lane["profit_kobo"] == SHIPMENTS * PRICE - EXPENSES * WAIT_COST, lane

    # The return loads' detours are a quarter of the trip, so they pay a quarter of this fuel. Their
    # gain times a main load's weight and distance is far too large for 64 bits.
    client.call("DELETE", f"/expenses/{statement['expenses'][0]['id']}", expect=204)
    client.add(f"/legs/{legs[0]}/fuel", kobo=PRICE)
    client.call("PUT", f"/shipments/{last_id}", shipment)

    gate = (EXPENSES - 1) * WAIT_COST // SHIPMENTS
    return_cost, main_cost = gate + PRICE // 4 // half, gate + 3 * PRICE // 4 // half
    gain = PRICE - return_cost
    loads = [(load["is_return"], load["own_cost_kobo"], load["gain_kobo"])
             for load in client.call("GET", f"/trips/{legs[0]}")["loads"]]
    assert loads == [(True, return_cost, gain)] * half + [(False, main_cost, gain)] * half
    [returns] = client.call("GET", "/reports/returns")["items"]
    assert (returns["gain_kobo"], returns["floor_kobo_per_shipment"]) == (half * gain, return_cost)
    [_, lane] = client.call("GET", "/reports/lanes")["items"]
    [_, round_trip] = client.call("GET", "/reports/round-trips")["items"]
    assert (round_trip["profit_kobo"], round_trip["with_return"]) == (lane["profit_kobo"], half)
    assert round_trip["break_even_kobo_per_shipment"] == main_cost - gain, round_trip

    # One mistyped city is found among all those legs.
    assert client.call("GET", "/gaps")["items"] == []
    client.call("PUT", f"/legs/{legs[1]}", leg(truck, kano, lagos, 2, km=10_000))
    [gap] = client.call("GET", "/gaps")["items"]
    assert (gap["previous_leg_id"], gap["next_leg_id"]) == (legs[1], legs[2]), gap
