"""Starts the built program for a script, and calls it."""
import contextlib
import datetime
import json
import os
import subprocess
import time
import urllib.error
import urllib.request

TOKEN = "the admin's token for scripts"


class Client:
    def __init__(self, port):
        self.url = f"http://127.0.0.1:{port}"

    def call(self, method, path, body=None, expect=200):
        request = urllib.request.Request(
            self.url + path,
            method=method,
            data=None if body is None else json.dumps(body).encode(),
            headers={"authorization": f"Bearer {TOKEN}", "content-type": "application/json"},
        )
        try:
            reply = urllib.request.urlopen(request, timeout=60)
        except urllib.error.HTTPError as refusal:
            reply = refusal
        with reply:
            text = reply.read()
        assert reply.status == expect, (method, path, reply.status, text)
        return json.loads(text) if text else None

    def add(self, path, **body):
        return self.call("POST", path, body, expect=201)["id"]


def leg(truck, origin, destination, hour, km):
    """Returns a leg that takes an hour, starting that many hours into 2020."""
    def at(hours):
        return (datetime.datetime(2020, 1, 1) + datetime.timedelta(hours=hours)).isoformat() + "Z"

    return dict(truck_id=truck, from_city_id=origin, to_city_id=destination, km=km,
                departed_at=at(hour), arrived_at=at(hour + 1))


@contextlib.contextmanager
def running(copy=0):
    port = int(os.environ["PORT"]) + copy
    settings = dict(os.environ, PORT=str(port), ADMIN_TOKEN=TOKEN)
    with open(f"server{copy}.log", "w") as log:
        server = subprocess.Popen([os.environ["PROGRAM"]], env=settings, stdout=log, stderr=log)
    try:
        client = Client(port)
        deadline = time.monotonic() + 60
        while True:
            try:
                client.call("GET", "/cities")
                break
            except urllib.error.URLError:
                assert server.poll() is None and time.monotonic() < deadline, "it didn't start"
                time.sleep(0.1)
        yield client
    finally:
        server.terminate()
        server.wait()
