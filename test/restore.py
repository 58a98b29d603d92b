#!/usr/bin/env python3
"""Backs up the built server's database and restores it, which has to end every stored token."""
import subprocess

from service import ADMIN, call, new_match, note, psql, serving

BACK_UP = 'pg_dump --format=custom --file=notebook.dump "$DATABASE_URL"'
RESTORE = 'pg_restore --no-owner --dbname="$DATABASE_URL" notebook.dump'


def run(steps):
    subprocess.run(["sh", "-ec", steps], check=True)


with serving():
    notebook, cleo, mo, yara = new_match()
    call(yara.token, "POST", f"{notebook}/entries", note("before"), 201)
    run(BACK_UP)
    call(yara.token, "POST", f"{notebook}/entries", note("after"), 201)
    stolen = yara.token
    yara.replace_token()

# A restart ends no token.
tokens = [cleo.token, mo.token, yara.token]
with serving():
    for token in tokens:
        call(token, "GET", "/me")

# The script's role can't make a new database, so it empties the one that it has.
empty = "set client_min_messages = warning; drop schema public cascade; create schema public"
subprocess.run(psql() + ["-c", empty], check=True)
run(RESTORE)

with serving():
    for token in [stolen] + tokens:
        call(token, "GET", "/me", status=401)
    call(ADMIN, "GET", "/me")
    yara.replace_token()
    assert yara.sees(notebook) == ["before"]

with serving():
    assert yara.sees(notebook) == ["before"]
    call(yara.token, "POST", f"{notebook}/entries", note("restored"), 201)
    call(stolen, "GET", "/me", status=401)
