#!/usr/bin/env python3
"""Fills a server to its quotas, and times each report. It takes about 25 minutes.

Usage: slow/largest.py PROGRAM [PORT [READINGS]]

Every tree gets READINGS readings, which is 20 unless it's given. With 1, it takes five minutes.
"""
import datetime
import http.client
import json
import os
import subprocess
import sys
import tempfile
import time
from multiprocessing import Pool

PROGRAM = os.path.abspath(sys.argv[1])
PORT = int(sys.argv[2]) if len(sys.argv) > 2 else 8391
READINGS = int(sys.argv[3]) if len(sys.argv) > 3 else 20
PASSWORD = "a long password"
CIRCUITS, SPANS, TREES, LANDOWNERS = 10_000, 100_000, 500_000, 200_000
WORKERS = 32
LONG = "x" * 200
CIRCUIT = {"name": LONG, "last_trimmed_on": "2024-01-01", "cycle_months": 600,
           "trim_cost": 1_000_000_000, "notice_days": 365}
SPAN = {"circuit": "c0", "from_pole": LONG, "to_pole": LONG, "limit_mm": 3000, "visit_cost": 400}
QUOTES = '"' * 200  # JSON escapes each one, which doubles the size of the notices
OWNER = {"name": QUOTES, "contact": QUOTES}
SENT_ON, VISIT_ON, TRIM_ON = "2020-01-01", "2999-01-01", "2999-12-31"


class Client:
    def __init__(self, token=None):
        self.connection = http.client.HTTPConnection("127.0.0.1", PORT, timeout=120)
        self.headers = {"content-type": "application/json"}
        if token:
            self.headers["authorization"] = f"Bearer {token}"

    def call(self, method, path, body=None, status=200):
        self.connection.request(method, path, body and json.dumps(body), self.headers)
        reply = self.connection.getresponse()
        text = reply.read()
        assert reply.status == status, (method, path, reply.status, text[:200])
        return text

    def post_all(self, path, bodies):
        """Sends the requests together, since `call` is too slow for millions of them."""
        head = f"POST {path} HTTP/1.1\r\nhost: 127.0.0.1\r\n"
        head += "".join(f"{name}: {value}\r\n" for name, value in self.headers.items())
        texts = [json.dumps(body) for body in bodies]
        requests = [f"{head}content-length: {len(text)}\r\n\r\n{text}" for text in texts]
        self.connection.sock.sendall("".join(requests).encode())
        with self.connection.sock.makefile("rb") as replies:
            for _ in texts:
                status = replies.readline()
                assert status.startswith(b"HTTP/1.1 201"), (path, status)
                while (line := replies.readline()) != b"\r\n":
                    if line.lower().startswith(b"content-length:"):
                        size = int(line[15:])
                replies.read(size)


def reading(seed, age=0):
    """A tree is seen twice a year, and cut every fourth year. `age` counts back from the latest."""
    return {"kind": "measurement" if age % 8 else "cut",
            "on": f"{2024 - age // 2}-{'03' if age % 2 else '09'}-01",
            "clearance_mm": (seed + age) * 7919 % 9000}


def tree(seed):
    return {"species": "oak", "label": LONG, "reading": reading(seed)}


def span_id(number):
    return f"{number:040}"


def owner_id(index):
    return f"o{index:039}"


def share(number, total, most):
    """The first span has all that one may, and the rest share what's left of the quota."""
    each, extra = divmod(total - most, SPANS - 1)
    return most if number == 0 else each + (number <= extra)


def add_circuits(token, worker):
    client = Client(token)
    for number in range(worker, CIRCUITS, WORKERS):
        client.call("PUT", f"/circuits/c{number}", CIRCUIT)


def add_spans(token, worker):
    client = Client(token)
    for number in range(worker, SPANS, WORKERS):
        path = f"/spans/{span_id(number)}"
        # One circuit has nine tenths of the spans.
        client.call("PUT", path, {**SPAN, "circuit": f"c{number if number < CIRCUITS else 0}"})
        for index in range(share(number, TREES, 500)):
            added = json.loads(client.call("POST", f"{path}/trees", tree(number + index), 201))
            # The first span's trees have all the readings that they may.
            history = [reading(number, age) for age in range(1, 200 if number == 0 else READINGS)]
            client.post_all(f"{path}/trees/{added['id']}/readings", history)
        for index in range(share(number, LANDOWNERS, 50)):
            client.call("PUT", f"{path}/landowners/{owner_id(index)}", OWNER)
        client.call("PUT", f"{path}/landowners/{owner_id(0)}/refusal", {"reason": LONG})


def start(folder):
    began = time.monotonic()
    settings = {"PORT": str(PORT), "ADMIN_NAME": "admin", "ADMIN_PASSWORD": PASSWORD}
    server = subprocess.Popen([PROGRAM], cwd=folder, env={**os.environ, **settings},
                              stdout=subprocess.PIPE, stderr=subprocess.DEVNULL)
    assert server.stdout.readline(), "the server didn't start"
    print(f"started in {time.monotonic() - began:.1f} s", flush=True)
    return server


def timed(client, path):
    began = time.monotonic()
    text = client.call("GET", path)
    print(f"{path}: {time.monotonic() - began:.2f} s, {len(text) / 1e6:.1f} MB", flush=True)
    return json.loads(text)


def check(client):
    client.call("PUT", "/circuits/more", CIRCUIT, 409)
    client.call("PUT", "/spans/more", SPAN, 409)
    client.call("POST", f"/spans/{span_id(1)}/trees", tree(0), 409)
    client.call("PUT", f"/spans/{span_id(1)}/landowners/more", OWNER, 409)
    for path in ["/circuits?limit=200", "/circuits/c0", "/circuits/c0/spans?limit=200",
                 f"/spans/{span_id(0)}", "/overdue"]:
        timed(client, path)

    for number, count in [(0, 200), (SPANS - 1, READINGS)]:
        path = f"/spans/{span_id(number)}"
        last = json.loads(client.call("GET", path))["trees"][-1]["id"]
        assert len(json.loads(client.call("GET", f"{path}/trees/{last}"))["readings"]) == count

    plan = timed(client, "/plans/9999")
    work = plan["work"]
    assert sorted(line["span"] for line in work) == [span_id(n) for n in range(SPANS)]

    # Nothing is booked yet, so a visit is only on a weekend if that has already begun.
    today = datetime.date.fromisoformat(plan["as_of"])
    days = {datetime.date.fromisoformat(line["work_on"]) for line in work if line["method"] == "visit"}
    assert all(day.isoweekday() <= 5 or (today.isoweekday() > 5 and (day - today).days <= 1)
               for day in days)

    # A visited span's landowners are told of its circuit's trim too.
    visited = [int(line["span"]) for line in work if line["method"] == "visit"]
    count = LANDOWNERS + sum(share(number, LANDOWNERS, 50) for number in visited)
    assert len(timed(client, "/plans/9999/notices")["notices"]) == count
    print(f"{count} notices", flush=True)


def check_felling(client):
    """Fells the largest span's trees, which count toward the quota until one is erased."""
    path = f"/spans/{span_id(0)}"
    stood = client.call("GET", path)
    trees = [f"{path}/trees/{line['id']}" for line in json.loads(stood)["trees"]]
    client.call("PUT", f"{path}/booking", {"on": VISIT_ON})
    began = time.monotonic()
    for tree_path in trees[:-1]:
        client.call("DELETE", tree_path, status=204)
    print(f"felled 499 trees in {time.monotonic() - began:.2f} s", flush=True)
    assert json.loads(client.call("GET", path))["booked_on"] == VISIT_ON
    client.call("DELETE", trees[-1], status=204)
    bare = timed(client, path)
    assert len(bare["felled_trees"]) == 500 and bare["booked_on"] is None
    assert timed(client, "/plans/9999")["spans_without_trees"] == [span_id(0)]
    client.call("POST", f"/spans/{span_id(1)}/trees", tree(0), 409)

    for tree_path in trees:
        client.call("POST", f"{tree_path}/restore")
    assert client.call("GET", path) == stood

    client.call("DELETE", trees[0], status=204)
    client.call("DELETE", f"{trees[0]}/record", status=204)
    client.call("POST", f"/spans/{span_id(1)}/trees", tree(0), 201)


def check_withdrawals(client):
    """Withdraws all that it may of a tree's 200 readings."""
    path = f"/spans/{span_id(0)}"
    tree_path = f"{path}/trees/{json.loads(client.call('GET', path))['trees'][0]['id']}"
    last, *others = json.loads(client.call("GET", tree_path))["readings"]
    began = time.monotonic()
    for line in others:
        client.call("DELETE", f"{tree_path}/readings/{line['id']}", status=204)
    print(f"withdrew {len(others)} readings in {time.monotonic() - began:.2f} s", flush=True)
    client.call("DELETE", f"{tree_path}/readings/{last['id']}", status=409)


def book_visits(token, worker):
    """Books every circuit and span, and moves every span to the first circuit."""
    client = Client(token)
    for number in range(worker, SPANS, WORKERS):
        path = f"/spans/{span_id(number)}"
        if number < CIRCUITS:
            client.call("PUT", f"/circuits/c{number}/booking", {"on": TRIM_ON})
            client.call("PUT", path, SPAN)
        client.call("PUT", f"{path}/booking", {"on": VISIT_ON})
        reply = client.call("POST", f"{path}/notices", {"work_on": VISIT_ON, "sent_on": SENT_ON})
        assert json.loads(reply)["recorded"] == share(number, LANDOWNERS, 50)


def tell_everyone(client, day):
    """One request records a letter for every landowner that there may be."""
    client.call("PUT", "/circuits/c0/booking", {"on": day})
    began = time.monotonic()
    reply = client.call("POST", "/circuits/c0/notices", {"work_on": day, "sent_on": SENT_ON})
    print(f"told everyone in {time.monotonic() - began:.2f} s", flush=True)
    assert json.loads(reply)["recorded"] == LANDOWNERS


def correct_everyone(client, wrong, sent_on):
    """One request gives every landowner's letter another date."""
    began = time.monotonic()
    body = {"work_on": TRIM_ON, "sent_on": sent_on, "replaces": wrong}
    reply = client.call("POST", "/circuits/c0/notices", body)
    print(f"corrected everyone in {time.monotonic() - began:.2f} s", flush=True)
    assert json.loads(reply)["recorded"] == LANDOWNERS


def check_letters(client):
    assert timed(client, "/circuits/c0")["comparison"]["choice"] == "booked"
    owners = timed(client, f"/spans/{span_id(0)}")["landowners"]
    assert [len(owner["told"]) for owner in owners] == [2] * 50
    work = timed(client, "/plans/9999")["work"]
    assert [line["booked_on"] for line in work] == [VISIT_ON] * SPANS

    # Every span is due before its booked day, so only the trim's letters count.
    notices = timed(client, "/plans/9999/notices")["notices"]
    assert len(notices) == 2 * LANDOWNERS
    assert all((line["status"] == "sent") == (line["method"] != "visit") for line in notices)


def keep_busy(token, worker):
    """Four planners read reports, and a fifth records a trim's notices, while others write."""
    client = Client(token)
    if worker < 4:
        for path in ["/plans/9999", "/overdue", "/circuits/c0", "/plans/9999/notices"]:
            client.call("GET", path)
    elif worker == 4:
        tell_everyone(client, "2999-12-30")
    else:
        for _ in range(1_000):
            client.call("PUT", f"/spans/{span_id(worker)}", SPAN)


def main():
    with tempfile.TemporaryDirectory() as folder:
        server = start(folder)
        try:
            login = {"name": "admin", "password": PASSWORD}
            token = json.loads(Client().call("POST", "/login", login))["token"]
            growth = {"monthly_mm": [50] * 12, "extra_percent": 50, "extra_months": 24}
            Client(token).call("PUT", "/species/oak", growth)
            with Pool(WORKERS) as pool:
                for add in [add_circuits, add_spans]:
                    pool.starmap(add, [(token, worker) for worker in range(WORKERS)])

            server.kill()
            server.wait()
            server = start(folder)
            check(Client(token))
            check_felling(Client(token))
            check_withdrawals(Client(token))
            with Pool(WORKERS) as pool:
                pool.starmap(book_visits, [(token, worker) for worker in range(WORKERS)])
            tell_everyone(Client(token), TRIM_ON)
            correct_everyone(Client(token), SENT_ON, "2021-01-01")

            server.kill()
            server.wait()
            server = start(folder)
            check_letters(Client(token))
            with Pool(WORKERS) as pool:
                pool.starmap(keep_busy, [(token, worker) for worker in range(WORKERS)], 1)

            with open(f"/proc/{server.pid}/status") as status:
                print(next(line for line in status if line.startswith("VmHWM")), end="")
        finally:
            server.kill()
            server.wait()


if __name__ == "__main__":
    main()
