#!/usr/bin/env python3
"""Sends changes to one truck's log all at once. Each has to get the right answer, promptly.

This is a script because a scene's statements never run side by side in Postgres.
"""
import itertools
import sys
import threading
import time
from concurrent.futures import ThreadPoolExecutor

sys.dont_write_bytecode = True
from service import leg, running

plates = (f"T{n}" for n in itertools.count())


def add_truck():
    return first.add("/trucks", plate=next(plates), home_city_id=lagos, waiting_kobo_per_hour=0)


def drive(truck, origin, destination, day, hour=6):
    return leg(truck, origin, destination, 24 * day + hour, km=1000, hours=12)


def saved_legs(truck):
    return first.call("GET", f"/legs?truck_id={truck}")["items"]


def together(requests, servers):
    """Deals the requests out to the servers, sends them at once, and returns their replies."""
    ready = threading.Barrier(len(requests))

    def send(server, request):
        ready.wait()
        return server.send(*request)

    began = time.monotonic()
    with ThreadPoolExecutor(len(requests)) as pool:
        replies = list(pool.map(send, itertools.cycle(servers), requests))
    seconds = time.monotonic() - began
    assert seconds < 5, (seconds, [status for status, _ in replies])
    return replies


def only_winner(replies):
    winners = [body for status, body in replies if status < 300]
    refusals = {(status, body.get("code")) for status, body in replies if status >= 300}
    assert len(winners) == 1 and refusals == {(409, "overlap")}, replies
    return winners[0]


def race_new_legs(servers, hours, has_keys=False):
    truck = add_truck()
    requests = [("POST", "/legs", drive(truck, lagos, kano, 9, hour),
                 {**driver, "idempotency-key": f"{truck}-{n}"} if has_keys else driver)
                for n, hour in enumerate(hours)]
    winner = only_winner(together(requests, servers))
    assert saved_legs(truck) == [winner]


def race_a_correction(servers):
    truck = add_truck()
    out = first.add("/legs", **drive(truck, lagos, kano, 1))
    home = first.add("/legs", **drive(truck, kano, lagos, 5))
    first.add("/shipments", customer_id=customer, first_leg_id=out, last_leg_id=out,
              weight_kg=30_000, price_kobo=120_000_000)
    requests = [("POST", "/legs", drive(truck, kano, kano, 3), driver)] * 5
    requests.append(("PUT", f"/legs/{home}", drive(truck, kano, lagos, 3)))
    winner = only_winner(together(requests, servers))
    that_day = [each for each in saved_legs(truck) if each["departed_at"] == winner["departed_at"]]
    assert that_day == [winner]


with running(0) as first, running(1) as second:
    lagos, kano = (first.add("/cities", name=name) for name in ["Lagos", "Kano"])
    customer = first.add("/customers", name="Cement Co")
    musa = first.add("/accounts", name="musa", role="driver")
    token = first.call("POST", f"/accounts/{musa}/token", expect=201)["token"]
    driver = {"authorization": f"Bearer {token}"}

    for servers in [[first], [first, second]] * 5:
        race_new_legs(servers, hours=[6] * 10)
        race_new_legs(servers, hours=[6] * 10, has_keys=True)
        race_new_legs(servers, hours=range(10))
        race_new_legs(servers, hours=[6] * 60)
        race_a_correction(servers)
