#!/usr/bin/env python3
"""Mechanics open jobs on one copy of the server while an editor publishes on another."""
import sys
import threading
from concurrent.futures import ThreadPoolExecutor

sys.dont_write_bytecode = True
from service import ADMIN, running

ROUNDS = 100


def check(text, next_step, safety=()):
    return {
        "type": "check", "text": str(text), "minutes": 1, "safety": list(safety),
        "results": {"done": next_step},
    }


def publish(service, path, version, document):
    query = f"?replaces={version - 1}" if version > 1 else ""
    service.call(ADMIN, "PUT", path + query, document)


def publish_round(service, n):
    """Each document's text is the round's number. The guide calls another procedure each round."""
    name = f"part-{n % 2}"
    procedure = {"look": check(n, "done", ["chocks"]), "done": {"type": "return"}}
    guide = {
        "call": {"type": "call", "procedure": name, "results": {"done": "end"}},
        "end": {"type": "end", "text": str(n), "outcome": "repaired"},
    }
    publish(service, "/safety-steps/chocks", n, {"text": str(n), "minutes": 1})
    publish(service, f"/procedures/{name}", (n + 1) // 2, {"title": "P", "start": "look", "steps": procedure})
    publish(service, "/guides/guide", n, {"title": "G", "start": "call", "steps": guide})


def work(service, van_id, number, is_done):
    """Works through jobs until the editor stops, and returns the versions that they were on."""
    token, versions = service.hire(f"mechanic {number}"), set()
    while not is_done.is_set():
        job = service.call(token, "POST", "/jobs", {"guide": "guide", "van_id": van_id}, 201)
        version, texts = job["guide_version"], [job["next"]["text"]]
        for answer in [{"safety": "chocks"}, {"result": "done"}]:
            job = service.answer(token, job, answer)
            texts.append(job["next"]["text"])

        # The safety step is published first, so it may be a round ahead of the guide.
        safety, procedure, guide = map(int, texts)
        assert procedure == guide == version and safety in (version, version + 1), (version, texts)
        versions.add(version)
    return versions


with running() as first, running(1) as second, ThreadPoolExecutor(6) as pool:
    publish_round(first, 1)
    van = first.call(ADMIN, "POST", "/vans", {"name": "Van 7", "tools": []}, 201)
    is_done = threading.Event()
    mechanics = [pool.submit(work, second, van["id"], n, is_done) for n in range(6)]
    try:
        for n in range(2, ROUNDS + 1):
            publish_round(first, n)
    finally:
        is_done.set()

    seen = set().union(*(mechanic.result() for mechanic in mechanics))
    assert len(seen) > 1, "no job was opened while the editor was publishing"
