#!/usr/bin/env python3
# Builds the command, runs it on 800 members, and checks the printed report against their bids.
import json
import os
import random
import subprocess
import tempfile
from decimal import Decimal

SIZE = 800
MOST = 10**12
ROOMS = [f"room{number}" for number in range(SIZE)]


def check(rent, bids, are_limits_met):
    files = {"suite": {"rent": rent, "rooms": ROOMS}, **{bid["member"]: bid for bid in bids}}
    for name, contents in files.items():
        with open(name, "w") as file:
            json.dump(contents, file)

    report = subprocess.check_output(["./fair-rent", *files], text=True, timeout=60)
    rows = [line.split() for line in report.splitlines()[1 : SIZE + 1]]
    rents = {room: Decimal(amount.replace(",", "")) for room, _, amount in rows}
    room_of = {member: room for room, member, _ in rows}

    assert list(rents) == ROOMS and len(room_of) == SIZE
    assert sum(rents.values()) == rent
    for bid in bids:
        gains = {room: value - rents[room] for room, value in bid["values"].items()}
        assert max(gains.values()) - gains[room_of[bid["member"]]] <= Decimal("0.01")

    assert all(rents[room_of[bid["member"]]] <= bid["limit"] for bid in bids) == are_limits_met
    assert ("can't all be met" not in report) == are_limits_met


def bids_of(value, limits):
    return [
        {"member": f"member{at}", "values": dict(zip(ROOMS, map(value, range(SIZE)))), "limit": limit}
        for at, limit in enumerate(limits)
    ]


folder = tempfile.TemporaryDirectory()
subprocess.check_call(["stet", "build", "src/fair-rent/main.stet", "-o", f"{folder.name}/fair-rent"])
os.chdir(folder.name)

rng = random.Random(1)
check(MOST, bids_of(lambda _: rng.randint(0, MOST), [MOST] * SIZE), True)
check(MOST, bids_of(lambda _: rng.randint(0, MOST), [0] * SIZE), False)

# Ties are the slow case. Here every assignment ties, and few of them meet the limits.
distinct = [500 + room for room in range(SIZE)]
in_tiers = [500 + room // 40 * 40 for room in range(SIZE)]
for prices in [distinct, in_tiers]:
    for limits in [prices[::-1], rng.sample(prices, SIZE)]:
        check(sum(prices), bids_of(lambda room: prices[room], limits), True)

# Here each member likes about half of the rooms best, and nobody can afford any.
too_low = [rng.randint(0, 400) for _ in range(SIZE)]
check(sum(distinct), bids_of(lambda room: distinct[room] + rng.randint(0, 1), too_low), False)
