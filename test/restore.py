#!/usr/bin/env python3
"""Backs up and restores with README.md's own commands, which have to end every stored token."""
import os
import subprocess

from service import ADMIN, call, new_match, note, psql, readme_commands, serving


def follow(heading):
    env = {**os.environ, "RESTORED_URL": os.environ["DATABASE_URL"]}
    subprocess.run(["sh", "-ec", readme_commands(heading)], env=env, check=True)


# slow/older_backup.sh has an earlier build make the backup.
with serving(os.environ.get("EARLIER_PROGRAM", os.environ["PROGRAM"])):
    notebook, cleo, mo, yara = new_match()
    call(yara.token, "POST", f"{notebook}/entries", note("before"), 201)
    follow("Backing up")
    call(yara.token, "POST", f"{notebook}/entries", note("after"), 201)
    stolen = yara.token
    yara.replace_token()

# Neither a restart nor an upgrade ends a token.
tokens = [cleo.token, mo.token, yara.token]
with serving():
    for token in tokens:
        call(token, "GET", "/me")

# The script's role can't make a new database, so it empties the one that it has.
empty = "set client_min_messages = warning; drop schema public cascade; create schema public"
subprocess.run(psql() + ["-c", empty], check=True)
follow("Restoring")

with serving():
    for token in [stolen] + tokens:
        call(token, "GET", "/me", status=401)
    call(ADMIN, "GET", "/me")
    yara.replace_token()
    assert yara.sees(notebook) == ["before"]

with serving():
    assert yara.sees(notebook) == ["before"]
    call(yara.token, "POST", f"{notebook}/entries", note("restored"), 201)
    call(stolen, "GET", "/me", status=401)
