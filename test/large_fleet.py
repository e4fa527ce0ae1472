#!/usr/bin/env python3
"""Fills the built server with years of a large fleet's trips, entered out of order, and checks every
distance. It also times every query, so a new one has to be added here."""
import datetime
import fcntl
import http.client
import json
import os
import pathlib
import random
import re
import subprocess
import tempfile
import time
import uuid
from concurrent.futures import ThreadPoolExecutor

TRAILERS, JOBS_EACH, ROUNDS = 120, 5, 250  # Each round has every trailer on a trip, three at a time.
PLANNED_ROUNDS = 90  # This is a year's timetable.
DEFECTS_EACH, OPEN_EACH = 40, 10  # The rest have been repaired.
REPEATS = 2_000  # These are all of one defect.
LATE_TRIPS = 2_000  # These all leave between one job's claim and its sign-off.
MAX_SECONDS = 5  # The slowest query takes a twentieth of this, which leaves room for a slow machine.
START = datetime.datetime.now(datetime.timezone.utc) - datetime.timedelta(days=4 * ROUNDS + 10)
LOGIN = {"email": "manager@example.com", "password": "a-password"}


def day(number):
    return (START + datetime.timedelta(days=number)).strftime("%Y-%m-%dT%H:%M:00.000Z")


class Client:
    def __init__(self, port):
        self.port, self.cookie, self.timed_exports = port, "", set()

    def call(self, export, status=200, **arguments):
        connection = http.client.HTTPConnection("127.0.0.1", self.port, timeout=60)
        connection.request("POST", f"/_calls/{export}", json.dumps(arguments), {
            "content-type": "application/json",
            "origin": f"http://127.0.0.1:{self.port}",
            "cookie": self.cookie,
            "idempotency-key": uuid.uuid4().hex,
        })
        reply = connection.getresponse()
        body = reply.read()
        connection.close()
        assert reply.status == status, (export, reply.status, body[:200])
        if cookies := reply.headers.get_all("set-cookie"):
            self.cookie = "; ".join(cookie.split(";")[0] for cookie in cookies)
        return json.loads(body)

    def sign_in(self):
        for _ in range(300):
            try:
                return self.call("account/sign_in", **LOGIN)
            except ConnectionRefusedError:
                time.sleep(0.1)
        raise TimeoutError("the server didn't start")

    def timed(self, export, max_seconds=MAX_SECONDS, **arguments):
        began = time.monotonic()
        result = self.call(export, **arguments)
        seconds = time.monotonic() - began
        print(f"{export}: {seconds * 1000:.0f} ms")
        assert seconds < max_seconds, export
        self.timed_exports.add(export)
        return result


def all_queries(parameter=""):
    """Given a parameter's type, this finds only the queries that take one."""
    sources = pathlib.Path(__file__).resolve().parent.parent.glob("src/*.stet")
    return {f"{source.stem}/{name}" for source in sources
            for name in re.findall(
                rf"^export query (\w+)\([^)]*: {parameter}", source.read_text("utf-8"), re.MULTILINE)}


def round_of_trips(dice, driver_id, fleet, first_day):
    order = dice.sample(fleet, len(fleet))
    return [{
        "driver_id": driver_id, "origin": "Alice Springs", "destination": "Darwin",
        "km": dice.randint(200, 3000), "departure": day(first_day), "arrival": day(first_day + 2),
        "trailer_ids": order[at:at + 3],
    } for at in range(0, len(order), 3)]


def check_searches(client, trailer_id):
    """Every query that takes a search answers the longest, and is quick to refuse a longer one."""
    searching = {"trip_log/list": {"only_mine": False}, "history/of_trailer": {"trailer_id": trailer_id}}
    assert searching.keys() == all_queries("Query")
    longest, flood = "a " * 100, " ".join(f"w{n}" for n in range(120_000))  # Each trip has an "a".
    for export, arguments in searching.items():
        query = {"search": longest, "filter": "", "sort": "", "page": 1, "page_size": 25}
        assert client.timed(export, query=query, **arguments)["total"] > 0
        for search in [longest + "a", flood]:
            client.timed(export, max_seconds=1, status=400, query={**query, "search": search}, **arguments)

        # No other text in a query can tie up the server either.
        for field in [name for name, value in query.items() if value == ""]:
            for separator in [" ", ",", ":,"]:
                text = flood.replace(" ", separator)[:len(flood)]
                client.timed(export, max_seconds=1, query={**query, "search": "", field: text}, **arguments)


def check_defects(client, fleet, plan_id, mechanic_id):
    """Gives every trailer the longest reports and repairs, and takes every other one off the road."""
    unsafe_ids = set(fleet[::2])

    def fill(trailer_id):
        for n in range(DEFECTS_EACH):
            is_unsafe = n >= OPEN_EACH or (n == OPEN_EACH - 1 and trailer_id in unsafe_ids)
            id = client.call("defects/report", trailer_id=trailer_id, fault="é" * 200,
                             severity="unsafe" if is_unsafe else "safe")
            if n >= OPEN_EACH:
                seen = {"defect_id": id, "step_count": 0}
                client.call("repairs/claim_defect", seen=seen)
                client.call("repairs/sign_off", seen={**seen, "mechanic_id": mechanic_id}, note="é" * 995 + " hose")

    totals = {trailer["id"]: trailer["total_km"] for trailer in client.call("trailers/list")}
    with ThreadPoolExecutor(8) as pool:
        list(pool.map(fill, fleet))

    listed = client.timed("trailers/list")
    assert {trailer["id"]: trailer["total_km"] for trailer in listed} == totals
    for trailers in [listed, client.timed("journeys/trailer_choices")]:
        assert {trailer["id"] for trailer in trailers if trailer["is_off_the_road"]} == unsafe_ids
    lanes = [entry["lane"] for entry in client.timed("board/current")["defects"]]
    assert lanes == ["due"] * len(unsafe_ids) + ["coming_up"] * (TRAILERS * OPEN_EACH - len(unsafe_ids))
    for plan in client.timed("outlooks/list", page=1)["plans"] + [client.timed("outlooks/one", id=plan_id)]:
        for outlook in plan["forecast"]["train"] + plan["forecast"]["ruled_out"]:
            assert outlook["is_off_the_road"] == (outlook["trailer"]["id"] in unsafe_ids)
    assert len(client.timed("defects/of_trailer", trailer_id=fleet[0])) == OPEN_EACH
    assert len(client.timed("services/recent")) == 8
    query = {"search": "hose " * 40, "filter": "", "sort": "", "page": 1, "page_size": 25}
    found = client.timed("history/of_trailer", trailer_id=fleet[0], query=query)
    assert found["total"] == DEFECTS_EACH - OPEN_EACH


def check_repeats(client, trailer_id, plan_id):
    """Marks many of the longest reports as repeats of one, and then moves them all under another."""
    def report(_):
        return client.call("defects/report", trailer_id=trailer_id, fault="é" * 200, severity="safe")

    def card(id, repeat_count=0):
        return {"defect_id": id, "step_count": 0, "repeat_count": repeat_count}

    with ThreadPoolExecutor(8) as pool:
        *ids, kept_id = sorted(pool.map(report, range(REPEATS + 1)))
    for count, id in enumerate(ids[1:]):
        client.call("repeats/mark", seen=card(id), seen_kept=card(ids[0], count))
    began = time.monotonic()
    client.call("repeats/mark", seen=card(ids[0], REPEATS - 1), seen_kept=card(kept_id))
    assert time.monotonic() - began < MAX_SECONDS

    on_board = [entry["defect"] for entry in client.timed("board/current")["defects"]]
    for shown in [on_board, client.timed("defects/of_trailer", trailer_id=trailer_id)]:
        assert [(defect["id"], repeat["id"]) for defect in shown for repeat in defect["repeats"]] \
            == [(kept_id, id) for id in ids]
    query = {"search": "repeat " * 28, "filter": "", "sort": "", "page": 1, "page_size": 25}
    assert client.timed("history/of_trailer", trailer_id=trailer_id, query=query)["total"] == REPEATS

    train = client.timed("outlooks/one", id=plan_id)["forecast"]["train"]
    assert [repeat["id"] for outlook in train for defect in outlook["defects"]
            for repeat in defect["repeats"]] == ids
    client.timed("outlooks/list", page=1)
    client.timed("defects/raise", id=ids[-1])
    assert client.call("defects/of_trailer", trailer_id=trailer_id)[-1]["severity"] == "unsafe"


def check_late_sign_off(client, trailer_id, driver_id):
    """Signs a job off after many short trips since its claim, and then tries to move its start."""
    def job():
        return min(client.call("jobs/of_trailer", trailer_id=trailer_id), key=lambda it: it["id"])

    client.call("workshop/claim_job", seen=job()["card"])
    claimed_at = datetime.datetime.fromisoformat(job()["claimed"]["at"].replace("Z", "+00:00"))

    def log(n):
        departure, arrival = ((claimed_at + datetime.timedelta(milliseconds=ms)).isoformat()
                              for ms in [n, n + 1])
        client.call("trips/log", run={
            "driver_id": driver_id, "origin": "Yard", "destination": "Yard", "km": 20_000,
            "departure": departure, "arrival": arrival, "trailer_ids": [trailer_id],
        })

    with ThreadPoolExecutor(8) as pool:
        list(pool.map(log, range(1, LATE_TRIPS + 1)))
    signing = {"seen": job()["card"], "note": ""}
    question = client.timed("workshop/sign_off", status=400, **signing)["message"]
    assert f"{LATE_TRIPS * 20_000:,} km on {LATE_TRIPS:,} trips" in question, question
    client.timed("workshop/sign_off", confirmed_question=question, **signing)
    signed = job()
    change = {"was": signed["schedule"], "now": {**signed["schedule"], "unlogged_km": 1}}
    assert client.timed("jobs/update", status=400, id=signed["id"], change=change)["code"] == "signed_off"


def check(client):
    dice, driver_id = random.Random(1), client.timed("account/me")["id"]
    fleet = [client.call("trailers/add", details={
        "number": f"T{n}", "kind": "tanker", "description": "", "starting_km": 0,
    }) for n in range(TRAILERS)]
    for n in range(JOBS_EACH):
        client.call("jobs/add", trailer_ids=fleet, schedule={
            "title": f"Job {n}", "every_km": 10_000, "last_done": day(200 * n), "unlogged_km": 0,
        })
    trips = [trip for n in range(ROUNDS) for trip in round_of_trips(dice, driver_id, fleet, 4 * n)]
    dice.shuffle(trips)
    with ThreadPoolExecutor(8) as pool:
        trip_ids = list(pool.map(
            lambda trip: client.call("trips/log", run=trip, confirmed_arrival=trip["arrival"]), trips))
    planned = [plan for n in range(PLANNED_ROUNDS)
               for plan in round_of_trips(dice, driver_id, fleet, 4 * (ROUNDS + n) + 20)]
    with ThreadPoolExecutor(8) as pool:
        plan_ids = list(pool.map(lambda plan: client.call("plans/add", run=plan), planned))

    joined = {id: [trip for trip in trips if id in trip["trailer_ids"]] for id in fleet}
    totals = {trailer["id"]: trailer["total_km"] for trailer in client.timed("trailers/list")}
    assert totals == {id: sum(trip["km"] for trip in joined[id]) for id in fleet}

    # No job has been done for months, so they're all on the board.
    jobs = [entry["job"] for entry in client.timed("board/current")["jobs"]]
    assert len(jobs) == TRAILERS * JOBS_EACH
    for job in jobs:
        since = [trip for trip in joined[job["trailer"]["id"]] if trip["arrival"] > job["last_done"]]
        assert job["wear"]["run_km"] == sum(trip["km"] for trip in since)

    query = {"search": "darwin", "filter": "", "sort": "", "page": 1, "page_size": 25}
    assert client.timed("trip_log/list", query=query, only_mine=False)["total"] == len(trips)
    assert client.timed("history/of_trailer", trailer_id=fleet[0], query=query)["total"] == ROUNDS
    check_searches(client, fleet[0])
    first, last = (client.timed("outlooks/list", page=page) for page in [1, len(planned)])
    assert (last["number"] - 1) * len(first["plans"]) + len(last["plans"]) == len(planned)
    assert len(client.timed("outlooks/own_next")) == 2
    assert client.timed("outlooks/to_log") == []
    assert len(client.timed("outlooks/one", id=plan_ids[0])["forecast"]["ruled_out"]) == TRAILERS - 3
    proposal = {name: planned[-1][name] for name in ["km", "departure", "arrival", "trailer_ids"]}
    client.timed("outlooks/preview", trip=proposal)
    assert client.timed("outlooks/doubtful", departure=proposal["departure"], trailer_ids=fleet) == []
    client.timed("trailers/one", id=fleet[0])
    client.timed("jobs/of_trailer", trailer_id=fleet[0])
    client.timed("trip_log/one", id=trip_ids[0])
    for export in ["journeys/trailer_choices", "journeys/recent_routes", "services/recent", "people/list"]:
        client.timed(export)
    check_defects(client, fleet, plan_ids[0], driver_id)
    check_repeats(client, planned[0]["trailer_ids"][0], plan_ids[0])
    check_late_sign_off(client, fleet[0], driver_id)
    assert client.timed_exports >= all_queries(), all_queries() - client.timed_exports


def wait_for_turn():
    """Locks this folder until the script ends. play.sh does too, since it can fail beside this load."""
    fcntl.flock(os.open(os.path.dirname(os.path.abspath(__file__)), os.O_RDONLY), fcntl.LOCK_EX)


def main():
    wait_for_turn()
    with tempfile.TemporaryDirectory() as folder:
        server = subprocess.Popen([os.environ["PROGRAM"]], stderr=subprocess.DEVNULL, env={
            **os.environ, "DATA": folder,
            "ADMIN_EMAIL": LOGIN["email"], "ADMIN_PASSWORD": LOGIN["password"],
        })
        try:
            client = Client(int(os.environ["PORT"]))
            client.sign_in()
            check(client)
        finally:
            server.terminate()
            server.wait()


main()
