#!/usr/bin/env python3
"""Sends changes to one truck's log all at once. Each has to get the right answer, promptly.

This is a script because a scene's statements never run side by side in Postgres.
"""
import itertools
import os
import random
import subprocess
import sys
import threading
import time
from concurrent.futures import ThreadPoolExecutor

sys.dont_write_bytecode = True
from service import leg, running

plates = (f"T{n}" for n in itertools.count())


def add_truck():
    return first.add("/trucks", plate=next(plates), home_city_id=lagos, waiting_kobo_per_hour=0)


def drive(truck, origin, destination, day, hour=6):
    return leg(truck, origin, destination, 24 * day + hour, km=1000, hours=12)


def saved_legs(truck):
    return first.call("GET", f"/legs?truck_id={truck}")["items"]


def together(requests, servers):
    """Deals the requests out to the servers, sends them at once, and returns their replies."""
    ready = threading.Barrier(len(requests))

    def send(server, request):
        ready.wait()
        return server.send(*request)

    began = time.monotonic()
    with ThreadPoolExecutor(len(requests)) as pool:
        replies = list(pool.map(send, itertools.cycle(servers), requests))
    seconds = time.monotonic() - began
    assert seconds < 5, (seconds, [status for status, _ in replies])
    return replies


def only_winner(replies):
    winners = [body for status, body in replies if status < 300]
    refusals = {(status, body.get("code")) for status, body in replies if status >= 300}
    assert len(winners) == 1 and refusals == {(409, "overlap")}, replies
    return winners[0]


def race_new_legs(servers, hours, has_keys=False):
    truck = add_truck()
    requests = [("POST", "/legs", drive(truck, lagos, kano, 9, hour),
                 {**driver, "idempotency-key": f"{truck}-{n}"} if has_keys else driver)
                for n, hour in enumerate(hours)]
    winner = only_winner(together(requests, servers))
    assert saved_legs(truck) == [winner]


def race_a_correction(servers):
    truck = add_truck()
    out = first.add("/legs", **drive(truck, lagos, kano, 1))
    home = first.add("/legs", **drive(truck, kano, lagos, 5))
    first.add("/shipments", customer_id=customer, first_leg_id=out, last_leg_id=out,
              weight_kg=30_000, price_kobo=120_000_000)
    requests = [("POST", "/legs", drive(truck, kano, kano, 3), driver)] * 5
    requests.append(("PUT", f"/legs/{home}", drive(truck, kano, lagos, 3)))
    winner = only_winner(together(requests, servers))
    that_day = [each for each in saved_legs(truck) if each["departed_at"] == winner["departed_at"]]
    assert that_day == [winner]


def race_anything(servers, rng):
    """Races a few kinds of change, of all that there are, in a log of two trips."""
    truck = add_truck()
    days = [2, 4, 6, 8]
    legs = [first.add("/legs", **drive(truck, *cities, day))
            for cities, day in zip([(lagos, kano), (kano, lagos)] * 2, days)]

    def load():
        first_leg, last_leg = sorted(rng.choices(legs, k=2))
        return dict(customer_id=customer, first_leg_id=first_leg, last_leg_id=last_leg,
                    weight_kg=1, price_kobo=1)

    def near(day):
        return drive(truck, *rng.choices([lagos, kano], k=2), day + rng.choice([-1, 1]),
                     hour=rng.randrange(10))

    shipment = first.add("/shipments", **load())
    expense = first.add(f"/legs/{rng.choice(legs)}/fuel", kobo=1)
    kinds = rng.sample([
        lambda n: ("POST", "/legs", near(days[n])),
        lambda n: ("PUT", f"/legs/{legs[n]}", near(days[n])),
        lambda n: ("DELETE", f"/legs/{legs[n]}"),
        lambda n: ("POST", f"/legs/{legs[n]}/fuel", dict(kobo=1)),
        lambda _: ("DELETE", f"/expenses/{expense}"),
        lambda _: ("POST", "/shipments", load()),
        lambda _: ("PUT", f"/shipments/{shipment}", load()),
        lambda _: ("DELETE", f"/shipments/{shipment}"),
    ], k=rng.randint(1, 5))
    requests = [rng.choice(kinds)(rng.randrange(len(legs))) for _ in range(16)]
    replies = together(requests, servers)

    expected = set(legs)
    for (method, path, *_), (status, body) in zip(requests, replies):
        # A 400 or a 404 is for a row that another of the requests deleted.
        assert status in [200, 201, 204, 400, 404] or body.get("code") in ["overlap", "leg_in_use"], \
            (method, path, status, body)
        if path == "/legs" and status == 201:
            expected.add(body["id"])
        elif path.startswith("/legs/") and status == 204:
            expected.remove(int(path.removeprefix("/legs/")))
    assert {each["id"] for each in saved_legs(truck)} == expected


def count_deadlocks():
    query = "select deadlocks from pg_stat_database where datname = current_database()"
    return int(subprocess.check_output(["psql", "-XAtc", query, os.environ["DATABASE_URL"]]))


with running(0) as first, running(1) as second:
    lagos, kano = (first.add("/cities", name=name) for name in ["Lagos", "Kano"])
    customer = first.add("/customers", name="Cement Co")
    musa = first.add("/accounts", name="musa", role="driver")
    token = first.call("POST", f"/accounts/{musa}/token", expect=201)["token"]
    driver = {"authorization": f"Bearer {token}"}

    for servers in [[first], [first, second]] * 5:
        race_new_legs(servers, hours=[6] * 10)
        race_new_legs(servers, hours=[6] * 10, has_keys=True)
        race_new_legs(servers, hours=range(10))
        race_new_legs(servers, hours=[6] * 60)
        race_a_correction(servers)

    for seed in range(100):
        race_anything([first, second][:1 + seed % 2], random.Random(seed))

# Each deadlock costs its callers a second, so a few could hide within the time that's allowed.
assert count_deadlocks() == 0, f"{count_deadlocks()} deadlocks"
