"""Starts the built program for a script, and calls it."""
import contextlib
import datetime
import json
import os
import subprocess
import time
import urllib.error
import urllib.request

TOKEN = "the admin's token for scripts"


class Client:
    def __init__(self, port):
        self.url = f"http://127.0.0.1:{port}"

    def send(self, method, path, body=None, headers={}):
        """Returns the reply's status and its body."""
        request = urllib.request.Request(
            self.url + path,
            method=method,
            data=None if body is None else json.dumps(body).encode(),
            headers={"authorization": f"Bearer {TOKEN}", "content-type": "application/json",
                     **headers},
        )
        try:
            reply = urllib.request.urlopen(request, timeout=60)
        except urllib.error.HTTPError as refusal:
            reply = refusal
        with reply:
            text = reply.read()
        return reply.status, json.loads(text) if text else None

    def call(self, method, path, body=None, expect=200):
        status, reply = self.send(method, path, body)
        assert status == expect, (method, path, status, reply)
        return reply

    def add(self, path, **body):
        return self.call("POST", path, body, expect=201)["id"]


def leg(truck, origin, destination, hour, km, hours=1):
    """Returns a leg that departs `hour` hours into 2020, and takes `hours`."""
    def at(n):
        return (datetime.datetime(2020, 1, 1) + datetime.timedelta(hours=n)).isoformat() + "Z"

    return dict(truck_id=truck, from_city_id=origin, to_city_id=destination, km=km,
                departed_at=at(hour), arrived_at=at(hour + hours))


@contextlib.contextmanager
def running(copy=0):
    port = int(os.environ["PORT"]) + copy
    settings = dict(os.environ, PORT=str(port), ADMIN_TOKEN=TOKEN)
    with open(f"server{copy}.log", "w") as log:
        server = subprocess.Popen([os.environ["PROGRAM"]], env=settings, stdout=log, stderr=log)
    try:
        client = Client(port)
        deadline = time.monotonic() + 60
        while True:
            try:
                client.call("GET", "/cities")
                break
            except urllib.error.URLError:
                assert server.poll() is None and time.monotonic() < deadline, "it didn't start"
                time.sleep(0.1)
        yield client
    finally:
        server.terminate()
        server.wait()
