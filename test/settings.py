#!/usr/bin/env python3
"""Starts the built server with settings that it must refuse, and with the shortest admin token."""
import os
import subprocess

from service import ADMIN, call, serving


def check_refused(name, value):
    """A value of None leaves the setting unset."""
    env = {**os.environ, "ADMIN_TOKEN": ADMIN, name: value}
    if value is None:
        del env[name]
    ended = subprocess.run([os.environ["PROGRAM"]], env=env, capture_output=True, timeout=30)
    assert ended.returncode == 2 and name.encode() in ended.stderr, (name, value, ended)


check_refused("NOTICE_SECONDS", "")
check_refused("ADMIN_TOKEN", None)
check_refused("ADMIN_TOKEN", ADMIN[:15])

with serving(ADMIN_TOKEN=ADMIN[:16]):
    call(None, "GET", "/healthz", status=200)
