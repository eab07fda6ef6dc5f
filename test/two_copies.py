#!/usr/bin/env python3
"""Eight mechanics share two copies of the server, and send every request to both at once."""
import collections
import json
import pathlib
import random
import sys
from concurrent.futures import ThreadPoolExecutor

sys.dont_write_bytecode = True
from service import ADMIN, running

EXAMPLES = pathlib.Path(__file__).resolve().parent.parent / "examples"


def work(copies, van_id, number):
    """Finishes ten jobs, and returns the branches that they took."""
    rng, token, taken = random.Random(number), copies[0].hire(f"mechanic {number}"), []
    with ThreadPoolExecutor(2) as pool:
        for _ in range(10):
            job = copies[0].call(token, "POST", "/jobs", {"guide": "no-crank", "van_id": van_id}, 201)
            while job["next"]["type"] != "end":
                step = job["next"]
                if step["type"] == "safety":
                    answer = {"safety": step["name"]}
                else:
                    answer = {"result": rng.choice(step["results"])}
                    taken.append((step["step"], answer["result"]))
                job, twin = pool.map(lambda copy: copy.answer(token, job, answer), copies)
                assert job["next"] == twin["next"]

            outcome = {"outcome": rng.choice(["repaired", "towed"])}
            taken.append((job["next"]["step"], outcome["outcome"]))
            path = f"/jobs/{job['id']}/outcome"
            list(pool.map(lambda copy: copy.call(token, "PUT", path, outcome), copies))
    return taken


with running() as first, running(1) as second:
    for path in ["safety-steps/ignition-off", "procedures/battery", "guides/no-crank"]:
        document = json.loads((EXAMPLES / f"{path.split('/')[1]}.json").read_text())
        first.call(ADMIN, "PUT", f"/{path}", document)
    tools = ["multimeter", "jump-pack", "spanners"]
    van = first.call(ADMIN, "POST", "/vans", {"name": "Van 7", "tools": tools}, 201)

    expected = collections.Counter()
    with ThreadPoolExecutor(8) as mechanics:
        for branches in mechanics.map(lambda n: work([first, second], van["id"], n), range(8)):
            expected.update(branches)

    totals = second.call(ADMIN, "GET", "/guides/no-crank/branches")["items"]
    assert {(row["step"], row["result"]): row["jobs"] for row in totals} == expected, totals
