#!/usr/bin/env python3
"""Runs a job on the largest guide that the limits allow, and publishes into a full library."""
import json
import os
import subprocess
import sys
import time

sys.dont_write_bytecode = True
from service import ADMIN, running

WORDING = "\N{WRENCH}" * 1000
RETURN = {"type": "return"}
END = {"type": "end", "text": "Done", "outcome": "repaired"}


def name(kind, number):
    return f"{kind}-{number}-".ljust(40, "x")


def check(number, next_step):
    safety = [name("safety", (number * 20 + n) % 200) for n in range(20)]
    return {
        "type": "check", "text": WORDING, "minutes": 240, "safety": safety, "undoes": safety,
        "tools": [name("tool", n) for n in range(20)],
        "results": {name("result", n): next_step for n in range(20)},
        "if_skipped": next_step,
    }


def chart(procedures, checks, last):
    """Calls the procedures in turn, and then goes through the checks."""
    ids = [name("step", n) for n in range(len(procedures) + checks)] + ["done"]
    steps = {"done": last}
    for n, step in enumerate(ids[:-1]):
        if n < len(procedures):
            steps[step] = {"type": "call", "procedure": procedures[n], "results": {"done": ids[n + 1]}}
        else:
            steps[step] = check(n, ids[n + 1])
    return {"title": "Large", "start": ids[0], "steps": steps}


def longest_way():
    """Yields the path and the answer for each turn of a job that skips nothing."""
    calls = f"{name('step', 0)}/" * 7
    checks = [(f"{calls}{name('step', leaf)}/", n) for leaf in range(19) for n in range(99)]
    for prefix, n in checks + [("", n) for n in range(1, 67)]:
        answers = [{"safety": safety} for safety in check(n, "done")["safety"]]
        for answer in answers + [{"result": name("result", 0)}]:
            yield prefix + name("step", n), answer


def psql(statement, rows=None):
    command = ["psql", "-XAtc", statement, os.environ["DATABASE_URL"]]
    return subprocess.check_output(command, input=rows, text=True).strip()


def store_answers(job_id, turns, first_turn=1):
    rows = "".join(
        f"{job_id}\t{turn}\t{path}\t{json.dumps(answer)}\t{'' if answer == 'back' else 60}\tnow\n"
        for turn, (path, answer) in enumerate(turns, first_turn)
    )
    psql("copy entry from stdin null ''", rows)


def timed(what, action):
    start = time.monotonic()
    reply = action()
    print(f"{what}: {time.monotonic() - start:.2f} s", flush=True)
    return reply


with running() as service:
    def put(path, body, status=200):
        return service.call(ADMIN, "PUT", path, body, status)

    safety_step = {"text": WORDING, "minutes": 240, "tools": [name("tool", n) for n in range(20)]}
    for n in range(200):
        put(f"/safety-steps/{name('safety', n)}", safety_step)
    assert put("/safety-steps/one-more", safety_step, 409)["code"] == "library_full"

    # 19 procedures of 100 steps are called from one of 20, which is inside six of 2 and the guide.
    leaves = [f"leaf-{n}" for n in range(19)]
    for leaf in leaves:
        put(f"/procedures/{leaf}", chart([], 99, RETURN))
    put("/procedures/level-7", chart(leaves, 0, RETURN))
    for level in range(6, 0, -1):
        put(f"/procedures/level-{level}", chart([f"level-{level + 1}"], 0, RETURN))
    timed("publish 2,000 steps", lambda: put("/guides/large", chart(["level-1"], 66, END)))
    assert put("/guides/large?replaces=1", chart(["level-1"], 67, END), 422)["code"] == "too_long"

    token = service.hire("ann")
    tools = [name("tool", n) for n in range(500)]
    van = service.call(ADMIN, "POST", "/vans", {"name": "Van", "tools": tools}, 201)
    new_job = {"guide": "large", "van_id": van["id"]}
    job = timed("open a job", lambda: service.call(token, "POST", "/jobs", new_job, 201))

    # There are 1,947 checks, and each takes 240 minutes, as does each of its 20 safety steps.
    expected = {"repair_percent": 100, "minutes_left": 1947 * 21 * 240, "recommend_tow": False}
    assert job["estimate"] == expected, job["estimate"]
    while job["next"]["type"] == "safety":
        job = service.answer(token, job, {"safety": job["next"]["name"]})
    job = timed("answer", lambda: service.answer(token, job, {"result": name("result", 0)}))
    assert job["estimate"]["minutes_left"] == 1946 * 21 * 240

    # Nothing fits in the limit, but every way is weighed against it just the same.
    limit = f"/jobs/{job['id']}/time-limit"
    job = timed("set a limit", lambda: service.call(token, "PUT", limit, {"minutes": 240}))
    job = timed("answer with a limit", lambda: service.answer(token, job, {"safety": job["next"]["name"]}))
    assert (job["estimate"]["in_time_percent"], job["estimate"]["recommend_tow"]) == (0, True)
    assert "limit_needed" not in job["estimate"]
    job = timed("remove the limit", lambda: service.call(token, "DELETE", limit))
    assert not job["estimate"]["recommend_tow"]

    # The longest way has 40,887 answers. Sending each would take hours, so most are stored directly.
    longest = service.call(token, "POST", "/jobs", {**new_job, "time_limit": 240}, 201)
    *earlier, (_, last) = longest_way()
    store_answers(longest["id"], earlier)
    longest = service.call(token, "GET", f"/jobs/{longest['id']}")
    longest = timed("answer the last turn", lambda: service.answer(token, longest, last))
    assert (longest["next"]["type"], longest["next"]["turn"]) == ("end", 40_888), longest["next"]
    assert longest["estimate"]["minutes_used"] >= 40_886
    assert longest["estimate"]["in_time_percent"] == 100

    # It then takes them all back, and gives them again.
    longest = timed("go back from the end", lambda: service.answer(token, longest, "back"))
    assert (longest["next"]["name"], longest["next"]["turn"]) == (earlier[-20][1]["safety"], 40_889)
    backs = [(path, "back") for path, _ in reversed(earlier)]
    store_answers(longest["id"], backs + earlier, 40_889)
    longest = service.call(token, "GET", f"/jobs/{longest['id']}")
    longest = timed("answer the last turn again", lambda: service.answer(token, longest, last))
    assert (longest["next"]["type"], longest["next"]["turn"]) == ("end", 3 * 40_887 + 1)
    assert longest["estimate"]["minutes_used"] == 40_886
    answers = f"/jobs/{longest['id']}/answers?limit=100"
    listed = timed("list its answers", lambda: service.call(token, "GET", answers))["items"]
    assert [entry["taken_back"] for entry in listed] == [True] * 100

    outcome = f"/jobs/{job['id']}/outcome"
    timed("close", lambda: service.call(token, "PUT", outcome, {"outcome": "towed"}))
    outcome = f"/jobs/{longest['id']}/outcome"
    timed("close the longest", lambda: service.call(token, "PUT", outcome, {"outcome": "repaired"}))
    assert psql("select count(*), sum(jobs) from branch_count") == "1948|1949"

    # Every guide calls leaf-0, so publishing that again has to vet the whole library.
    for n in range(100):
        reply = put(f"/guides/filler-{n}", chart(["leaf-0"], 99, END), None)
        if "version" not in reply:
            break
    assert reply["code"] == "library_full", reply
    timed("vet a full library", lambda: put("/procedures/leaf-0?replaces=1", chart([], 99, RETURN)))
