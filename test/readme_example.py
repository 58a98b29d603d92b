#!/usr/bin/env python3
"""Runs README.md's match on the built server, and compares each reply with the one that's shown."""
import os
import re
import subprocess

from service import ADMIN, readme_commands, serving

commands = readme_commands("A match from start to finish")
with serving():
    env = {**os.environ, "ADMIN_TOKEN": ADMIN}
    printed = subprocess.check_output(["sh", "-ec", commands], env=env, text=True)

replies = [line for line in printed.splitlines() if line]
shown = re.findall(r"#> (.*)", commands)
assert len(replies) == len(shown) > 0, printed
for reply, expected in zip(replies, shown):
    # A gap has no braces in it, so it can't hide a whole entry.
    pattern = "[^{}]*".join(map(re.escape, expected.split("…")))
    assert re.fullmatch(pattern, reply), (expected, reply)
