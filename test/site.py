#!/usr/bin/env python3
"""Runs two copies of the built server on one database. They race to make entries and statements,
recalculate a long journal, and gauge and vent its tank.
Pass a number to choose how many hours it covers."""
import json
import os
import subprocess
import sys
import time
import urllib.error
import urllib.request
from concurrent.futures import ThreadPoolExecutor
from datetime import datetime, timedelta, timezone
from decimal import Decimal

TOKEN = "the-admin-token-for-this-script"
PORTS = [int(os.environ["PORT"]), int(os.environ["PORT"]) + 1]
HOURS = int(sys.argv[1]) if len(sys.argv) > 1 else 2000
CUSTOMERS = range(1, 9)
TANK, WELL = 1, 2
WELL_METER = len(CUSTOMERS) + 1  # Each customer's meter has that customer's id.
GAUGE = WELL_METER + 1
START = datetime(2001, 1, 1, tzinfo=timezone.utc)
LARGEST_KG = 1_000_000_000


class Refused(Exception):
    def __init__(self, path, reply):
        super().__init__(f"{path}: {reply.code} {reply.read()}")
        self.status = reply.code


def call(path, body=None, copy=0):
    request = urllib.request.Request(
        f"http://127.0.0.1:{PORTS[copy % 2]}{path}",
        data=None if body is None else json.dumps(body).encode(),
        headers={"authorization": f"Bearer {TOKEN}", "content-type": "application/json"},
    )
    try:
        with urllib.request.urlopen(request, timeout=600) as reply:
            return json.load(reply, parse_float=Decimal)
    except urllib.error.HTTPError as reply:
        raise Refused(path, reply) from None


def hour(n):
    return (START + timedelta(hours=n)).isoformat()


def wait_until_serving(port):
    for _ in range(600):
        try:
            return urllib.request.urlopen(f"http://127.0.0.1:{port}/healthz", timeout=5).close()
        except OSError:
            time.sleep(0.1)
    raise AssertionError("the server didn't start")


def set_up_site():
    for n in CUSTOMERS:
        call("/customers", {"name": f"Factory {n}"})
        call("/meters", {"name": f"Inlet {n}"})
    call("/meters", {"name": "Wellhead"})
    call("/meters", {"name": "Gauge"})
    call("/equipment", {"name": "Tank", "kind": "tank"})
    call("/equipment", {"name": "Well", "kind": "well"})


def mass(gas):
    return gas["co2_kg"] + gas["impurities_kg"]


def checked_balance():
    site = call("/balance")
    for one in [site] + site["customers"]:
        for part in ["co2_kg", "impurities_kg"]:
            assert one["received"][part] == sum(one[k][part] for k in ["in_tanks", "injected", "lost"])
    assert site["net_stored_kg"] == sum(one["net_stored_kg"] for one in site["customers"])
    return site


def checked_statement(customer, copy=0):
    statement = call("/statements", {"customer_id": customer}, copy)
    balance = call(f"/customers/{customer}/balance?until={statement['until']}")
    for part in ["received", "in_tanks", "injected", "lost"]:
        assert statement[f"{part}_co2_kg"] == balance[part]["co2_kg"]
    assert call(f"/statements/{statement['id']}", copy=copy + 1) == statement
    return statement


def race_with_the_largest_amounts(pool):
    def deliver(n):
        customer = CUSTOMERS[n % len(CUSTOMERS)]
        call("/deliveries", {"at": hour(-n - 10), "kg": LARGEST_KG, "purity": 0.987654, "to_id": TANK,
                             "customer_id": customer, "meter_id": customer, "note": "€" * 1000}, n)

    list(pool.map(deliver, range(400)))
    call("/injections", {"at": hour(-2), "kg": LARGEST_KG, "meter_id": WELL_METER,
                         "from_id": TANK, "to_id": WELL})
    call("/emissions", {"at": hour(-1), "kg": LARGEST_KG // 10})
    site = checked_balance()
    assert mass(site["received"]) == 400 * LARGEST_KG

    issued = pool.map(lambda n: checked_statement(1, n), range(16))
    assert sum(one["certified_kg"] for one in issued) == site["customers"][0]["net_stored_kg"] > 0


def recalculate_a_long_journal():
    # Every hour, each customer delivers a tonne and seven tonnes are injected.
    subprocess.run(["psql", "-q", "-v", "ON_ERROR_STOP=1", os.environ["DATABASE_URL"], "-c", f"""
        insert into entry (kind, at, kg, purity, meter_id, customer_id, from_id, to_id, entered_by)
        select case when m < {WELL_METER} then 'delivery' else 'injection' end,
          '{hour(0)}'::timestamptz + h * interval '1 hour',
          case when m < {WELL_METER} then 1000 else 7000 end,
          case when m < {WELL_METER} then 0.95 end, m, nullif(m, {WELL_METER}),
          case when m = {WELL_METER} then {TANK} end,
          case when m < {WELL_METER} then {TANK} else {WELL} end, 1
        from generate_series(0, {HOURS - 1}) h, generate_series(1, {WELL_METER}) m order by h, m;
        analyze entry"""], check=True)

    began = time.monotonic()
    call("/corrections", {"meter_id": WELL_METER, "from": hour(-100), "until": hour(HOURS),
                          "factor": 0.5, "reason": "recalibrated"})
    recalculated = time.monotonic()
    site = checked_balance()
    print(f"{HOURS * WELL_METER} entries: recalculated in {recalculated - began:.2f} s,",
          f"and read in {time.monotonic() - recalculated:.3f} s")
    assert mass(site["injected"]) == (LARGEST_KG + 7000 * HOURS) // 2

    statement = checked_statement(1)
    assert statement["adjustment_kg"] < 0
    assert statement["certified_total_kg"] - statement["excess_kg"] == site["customers"][0]["net_stored_kg"]


def gauge_the_largest_amounts(pool):
    def gauge(n):
        call("/stocktakes", {"at": hour(n), "kg": LARGEST_KG, "tolerance_kg": LARGEST_KG,
                             "meter_id": GAUGE, "from_id": TANK, "note": "€" * 1000}, n)

    # The books have far more than this, so they lose nearly all of it.
    first = HOURS - 100
    list(pool.map(gauge, range(first, HOURS)))
    began = time.monotonic()
    found = call("/stocktakes?limit=100")["items"]
    print(f"{len(found)} stocktakes: listed in {time.monotonic() - began:.3f} s")
    assert len(found) == 100
    assert sum(one["missing_kg"] for one in found) == mass(checked_balance()["lost"]) > 0

    call("/corrections", {"meter_id": GAUGE, "from": hour(first + 1), "until": hour(HOURS),
                          "factor": 10, "reason": "recalibrated"})
    site = checked_balance()
    assert site["hold_kg"] == sum(one["hold_kg"] for one in site["customers"]) > 0

    issued = pool.map(lambda n: checked_statement(2, n), range(16))
    second = site["customers"][1]
    assert sum(one["certified_kg"] for one in issued) == second["net_stored_kg"] - second["hold_kg"]


def vent_the_held_gas():
    held = checked_balance()["hold_kg"]
    for _ in range(2):
        call("/vents?allow_shortfall=true", {"at": hour(HOURS), "kg": LARGEST_KG, "from_id": TANK})
    call("/stocktakes", {"at": hour(HOURS + 1), "kg": 0, "meter_id": GAUGE, "from_id": TANK})
    site = checked_balance()
    assert site["hold_kg"] == held < site["shortfall_kg"]

    # The first of these is lost before a stocktake that finds gas missing, so it adds to no shortfall.
    began = time.monotonic()
    call("/vents", {"at": hour(0), "kg": LARGEST_KG, "from_id": TANK})
    print(f"a vent at the journal's start: checked in {time.monotonic() - began:.2f} s")
    try:
        call("/vents", {"at": hour(HOURS - 1), "kg": 1, "from_id": TANK})
        raise AssertionError("a vent added to a later one's shortfall")
    except Refused as refused:
        assert refused.status == 409
    assert checked_balance()["shortfall_kg"] == site["shortfall_kg"]


def give_up_behind_a_long_change():
    with subprocess.Popen(["psql", "-qAt", os.environ["DATABASE_URL"]], text=True,
                          stdin=subprocess.PIPE, stdout=subprocess.PIPE) as holder:
        print("begin; select id from books_lock for update;", file=holder.stdin, flush=True)
        assert holder.stdout.readline() == "1\n"
        before = checked_balance()
        try:
            call("/emissions", {"at": hour(0), "kg": 1})
            raise AssertionError("an entry was made without the lock")
        except Refused as refused:
            assert refused.status == 503
    assert checked_balance() == before


def main():
    servers = []
    try:
        for port in PORTS:
            settings = dict(os.environ, PORT=str(port), ADMIN_TOKEN=TOKEN)
            with open(f"server-{port}.log", "w") as log:
                servers.append(subprocess.Popen([os.environ["PROGRAM"]], env=settings, stderr=log))
        for port in PORTS:
            wait_until_serving(port)

        set_up_site()
        with ThreadPoolExecutor(8) as pool:
            race_with_the_largest_amounts(pool)
            recalculate_a_long_journal()
            gauge_the_largest_amounts(pool)
        vent_the_held_gas()
        give_up_behind_a_long_change()
    finally:
        for server in servers:
            server.terminate()
        for server in servers:
            server.wait()


main()
