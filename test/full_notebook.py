#!/usr/bin/env python3
"""Takes the built server through a notebook of the longest entries, or with --full, a full one."""
import http.client
import json
import os
import secrets
import subprocess
import sys
import time

QUOTA = 5_000
EACH = QUOTA if "--full" in sys.argv else 1_000
LONGEST = "\U0001f600" * 10_000
QUOTE = "\U0001f600" * 80 + "\u2026"
ADMIN = secrets.token_hex(16)

connection = http.client.HTTPConnection("127.0.0.1", int(os.environ["PORT"]), timeout=60)
slowest = {}


def call(token, method, path, body=None, status=200, escapes=True):
    started = time.monotonic()
    headers = {"authorization": f"Bearer {token}", "content-type": "application/json"}
    sent = None if body is None else json.dumps(body, ensure_ascii=escapes).encode()
    connection.request(method, path, sent, headers)
    response = connection.getresponse()
    text = response.read()
    assert response.status == status, (method, path, response.status, text[:200])

    parts = path.split("?")[0].split("/")
    route = method + " " + "/".join("N" if part.isdigit() else part for part in parts)
    slowest[route] = max(slowest.get(route, 0), time.monotonic() - started)
    return json.loads(text) if text else None


def wait_for_server():
    for _ in range(300):
        try:
            return call(ADMIN, "GET", "/me")
        except OSError:
            connection.close()
            time.sleep(0.1)
    raise AssertionError("the server didn't start")


def add_person(role):
    id = call(ADMIN, "POST", "/accounts", {"name": role, "role": role}, 201)["id"]
    return id, call(ADMIN, "POST", f"/accounts/{id}/token", status=201)["token"]


def read_all(token, notebook):
    page = call(token, "GET", f"{notebook}/entries")
    entries = page["items"]
    while page.get("next"):
        page = call(token, "GET", f"{notebook}/entries?after={page['next']}")
        entries += page["items"]
    return entries


def run():
    _, cleo = add_person("coordinator")
    young_id, yara = add_person("young_person")

    def start_match():
        mentor_id, token = add_person("mentor")
        pair = {"mentor_id": mentor_id, "young_person_id": young_id}
        return call(cleo, "POST", "/notebooks", pair, 201)["id"], token

    first_id, mo = start_match()
    first = f"/notebooks/{first_id}"

    # A page of goals, and then one chain of replies that may use up both quotas. Each is as long as
    # can be. The goals are escaped to make the largest body, and the replies aren't, to save time.
    goal = {"kind": "goal", "text": LONGEST}
    goals = [call([mo, yara][n % 2], "POST", f"{first}/entries", goal, 201)["id"] for n in range(100)]
    chain = [goals[-1]]
    for n in range(2 * EACH - len(goals)):
        path = f"{first}/entries/{chain[-1]}/replies"
        reply = call([mo, yara][n % 2], "POST", path, {"text": LONGEST}, 201, escapes=False)
        chain.append(reply["id"])
    if EACH == QUOTA:
        assert call(mo, "POST", f"{first}/entries", goal, 409)["code"] == "over_quota"

    # The second page is the largest there can be, with 100 replies that each quote another entry.
    page = call(cleo, "GET", f"{first}/entries?limit=100")
    assert [entry["quote"] for entry in page["items"]] == [None] * 100
    page = call(cleo, "GET", f"{first}/entries?limit=100&after={page['next']}")
    assert [(entry["text"], entry["quote"]) for entry in page["items"]] == [(LONGEST, QUOTE)] * 100

    call(mo, "POST", f"{first}/end", status=204)
    second_id, nia = start_match()
    second = f"/notebooks/{second_id}"
    carry = {"from_notebook_id": first_id, "goal_ids": goals}
    call(yara, "POST", f"{second}/carried-goals", carry, 201)

    # Under a hold, all is given up but the last reply.
    hold = call(cleo, "POST", f"{first}/holds", {"reason": LONGEST}, 201)["id"]
    call(mo, "POST", f"{first}/choice", {"keep": goals + chain + [0], "keep_threads": goals}, 409)
    preview = f"{first}/choice/preview"
    assert call(mo, "POST", preview, {"keep": [], "keep_threads": goals})["keeps"] == goals + chain[1:]
    assert call(yara, "POST", preview, {"keep": [chain[-1]]}) == {
        "keeps": [chain[-1]],
        "gives_up": goals + chain[1:-1],
        "goals_given_up": goals,
        "placeholders": chain[:-1],
    }
    if "--lapse" in sys.argv:
        call(cleo, "POST", f"{first}/notice", status=204)
        time.sleep(1)
        call(cleo, "POST", f"{first}/lapse", status=204)
    else:
        call(mo, "POST", f"{first}/choice", {"keep": []}, 204)
    assert read_all(mo, first) == []
    call(yara, "POST", f"{first}/choice", {"keep": [chain[-1]]}, 204)
    assert [item["only_held"] for item in call(cleo, "GET", "/closing")["items"]] == [2 * EACH - 1]
    assert call(cleo, "GET", f"{first}/entries/{goals[0]}/why")["held_by"] == [hold]

    # The release leaves a chain of placeholders, which one removal then takes away.
    call(cleo, "POST", f"{first}/holds/{hold}/release", status=204)
    left = read_all(yara, first)
    assert [entry["state"] for entry in left] == ["placeholder"] * (len(chain) - 1) + ["whole"]
    assert left[-1]["quote"] is None
    call(yara, "DELETE", f"{first}/entries/{chain[-1]}", status=204)
    assert read_all(cleo, first) == []
    assert [entry["text"] for entry in read_all(nia, second)] == [LONGEST] * 100


env = {**os.environ, "ADMIN_TOKEN": ADMIN, "NOTICE_SECONDS": "1"}
empty = {**env, "NOTICE_SECONDS": ""}
refused = subprocess.run([os.environ["PROGRAM"]], env=empty, capture_output=True, timeout=30)
assert refused.returncode == 2 and b"NOTICE_SECONDS" in refused.stderr

server = subprocess.Popen([os.environ["PROGRAM"]], env=env, stderr=open("server.log", "w"))
try:
    wait_for_server()
    run()
finally:
    server.terminate()
    server.wait()
    for route, seconds in slowest.items():
        print(f"{seconds * 1000:7.0f} ms  {route}")
