"""Helpers for scripts that run the built server."""
import contextlib
import http.client
import json
import os
import pathlib
import re
import secrets
import subprocess
import time

ADMIN = secrets.token_hex(16)

# The longest that each route has taken to answer, in seconds.
slowest = {}


def send(token, method, path, body=None, key=None, escapes=True):
    """Returns the status and the body. Each call has its own connection, so threads can call it."""
    started = time.monotonic()
    headers = {"content-type": "application/json"}
    if token:
        headers["authorization"] = f"Bearer {token}"
    if key:
        headers["idempotency-key"] = key
    sent = None if body is None else json.dumps(body, ensure_ascii=escapes).encode()
    connection = http.client.HTTPConnection("127.0.0.1", int(os.environ["PORT"]), timeout=60)
    with contextlib.closing(connection):
        connection.request(method, path, sent, headers)
        response = connection.getresponse()
        text = response.read()

    route = method + " " + re.sub(r"\d+", "N", path.split("?")[0])
    slowest[route] = max(slowest.get(route, 0), time.monotonic() - started)
    is_json = "json" in response.getheader("content-type", "")
    return response.status, json.loads(text) if is_json else text


def call(token, method, path, body=None, status=200, **options):
    """Returns the body of a reply that has to have this status."""
    reply = send(token, method, path, body, **options)
    assert reply[0] == status, (method, path, str(reply)[:200])
    return reply[1]


def is_up():
    try:
        return send(None, "GET", "/healthz")[0] == 200
    except OSError:
        return False


@contextlib.contextmanager
def serving(program=os.environ["PROGRAM"], **settings):
    env = {**os.environ, "ADMIN_TOKEN": ADMIN, **settings}
    server = subprocess.Popen([program], env=env, stderr=open("server.log", "a"))
    try:
        deadline = time.monotonic() + 60
        while not is_up():
            assert server.poll() is None and time.monotonic() < deadline, "the server didn't start"
            time.sleep(0.1)
        yield
    finally:
        server.terminate()
        server.wait()


def readme_commands(heading):
    """Returns the shell commands in that section of README.md."""
    readme = (pathlib.Path(__file__).resolve().parent.parent / "README.md").read_text("utf-8")
    section = readme.split(f"### {heading}\n")[1].split("\n##")[0]
    return "".join(re.findall(r"```sh\n(.*?)```", section, re.DOTALL))


def psql():
    return ["psql", "-XqAt", "-v", "ON_ERROR_STOP=1", os.environ["DATABASE_URL"]]


class Person:
    def __init__(self, name, role):
        self.id = call(ADMIN, "POST", "/accounts", {"name": name, "role": role}, 201)["id"]
        self.replace_token()

    def replace_token(self):
        self.token = call(ADMIN, "POST", f"/accounts/{self.id}/token", status=201)["token"]

    def entries(self, notebook):
        """Returns every page of this person's view."""
        page = call(self.token, "GET", f"{notebook}/entries")
        entries = page["items"]
        while page.get("next"):
            page = call(self.token, "GET", f"{notebook}/entries?after={page['next']}")
            entries += page["items"]
        return entries

    def sees(self, notebook):
        return [entry["text"] for entry in self.entries(notebook)]


def start_match(coordinator, mentor, young_person):
    """Returns the new notebook's path."""
    pair = {"mentor_id": mentor.id, "young_person_id": young_person.id}
    return f"/notebooks/{call(coordinator.token, 'POST', '/notebooks', pair, 201)['id']}"


def id_of(notebook):
    return int(notebook.split("/")[-1])


def new_match():
    """Returns a new notebook's path, its coordinator, its mentor and its young person."""
    cleo = Person("Cleo", "coordinator")
    mo, yara = Person("Mo", "mentor"), Person("Yara", "young_person")
    return start_match(cleo, mo, yara), cleo, mo, yara


def note(text):
    return {"kind": "note", "text": text}
