"""Helpers for scripts that run the built server beside psql."""
import contextlib
import http.client
import json
import os
import secrets
import subprocess
import time

ADMIN = secrets.token_hex(16)


def send(token, method, path, body=None, key=None):
    """Returns the status and the body. Each call has its own connection, so threads can call it."""
    headers = {"authorization": f"Bearer {token}", "content-type": "application/json"}
    if key:
        headers["idempotency-key"] = key
    connection = http.client.HTTPConnection("127.0.0.1", int(os.environ["PORT"]), timeout=60)
    with contextlib.closing(connection):
        connection.request(method, path, None if body is None else json.dumps(body), headers)
        response = connection.getresponse()
        return response.status, json.loads(response.read() or "null")


def call(token, method, path, body=None, status=200, key=None):
    reply = send(token, method, path, body, key)
    assert reply[0] == status, (method, path, reply)
    return reply[1]


def is_up():
    try:
        return send(ADMIN, "GET", "/me")[0] == 200
    except OSError:
        return False


@contextlib.contextmanager
def serving(program=os.environ["PROGRAM"]):
    env = {**os.environ, "ADMIN_TOKEN": ADMIN}
    server = subprocess.Popen([program], env=env, stderr=open("server.log", "a"))
    try:
        deadline = time.monotonic() + 60
        while not is_up():
            assert server.poll() is None and time.monotonic() < deadline, "the server didn't start"
            time.sleep(0.1)
        yield
    finally:
        server.terminate()
        server.wait()


def psql():
    return ["psql", "-XqAt", "-v", "ON_ERROR_STOP=1", os.environ["DATABASE_URL"]]


class Person:
    def __init__(self, name, role):
        self.id = call(ADMIN, "POST", "/accounts", {"name": name, "role": role}, 201)["id"]
        self.replace_token()

    def replace_token(self):
        self.token = call(ADMIN, "POST", f"/accounts/{self.id}/token", status=201)["token"]

    def sees(self, notebook):
        page = call(self.token, "GET", f"{notebook}/entries?limit=100")
        return [entry["text"] for entry in page["items"]]


def new_match():
    """Returns a new notebook's path, its coordinator, its mentor and its young person."""
    cleo = Person("Cleo", "coordinator")
    mo, yara = Person("Mo", "mentor"), Person("Yara", "young_person")
    pair = {"mentor_id": mo.id, "young_person_id": yara.id}
    return f"/notebooks/{call(cleo.token, 'POST', '/notebooks', pair, 201)['id']}", cleo, mo, yara


def note(text):
    return {"kind": "note", "text": text}
