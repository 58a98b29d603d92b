#!/usr/bin/env python3
"""Locks a notebook's row from psql, and sends the built server writes to it all at once."""
import concurrent.futures
import contextlib
import subprocess
import time

from service import Person, id_of, new_match, note, psql, send, serving, start_match

threads = concurrent.futures.ThreadPoolExecutor(300)


@contextlib.contextmanager
def locked(notebook):
    id, pipe = id_of(notebook), subprocess.PIPE
    with subprocess.Popen(psql(), stdin=pipe, stdout=pipe, text=True) as session:
        session.stdin.write(f"begin; select id from notebook where id = {id} for update;\n")
        session.stdin.flush()
        assert session.stdout.readline().strip() == str(id)
        yield


def write(notebook, person, text):
    """Returns the status, and how long it took. The text is also the idempotency key."""
    started = time.monotonic()
    status, _ = send(person.token, "POST", f"{notebook}/entries", note(text), key=text)
    return status, time.monotonic() - started


def start_writes(notebook, people, each):
    notes = [(person, f"note-{person.id}-{n}") for n in range(each) for person in people]
    return {sent: threads.submit(write, notebook, *sent) for sent in notes}


def check_long_lock(each):
    notebook, _, mo, yara = new_match()
    other, _, _, stranger = new_match()
    with locked(notebook):
        writes = start_writes(notebook, [mo, yara], each)
        time.sleep(1)
        started = time.monotonic()
        assert stranger.sees(other) == []
        took = time.monotonic() - started
        assert took < 10, f"another notebook's read took {took:.1f} s"

        # The lock lasts for 40 s, or until there's nothing left to wait for it.
        concurrent.futures.wait(writes.values(), timeout=39 - took)

    for status, waited in (result.result() for result in writes.values()):
        assert status == 503 and waited >= 5, (status, waited)
    assert yara.sees(notebook) == []

    person, text = next(iter(writes))
    assert [write(notebook, person, text)[0] for _ in range(2)] == [201, 201]
    assert yara.sees(notebook) == [text]


def check_short_lock():
    notebook, _, mo, yara = new_match()
    with locked(notebook):
        writes = start_writes(notebook, [mo, yara], 15)
        time.sleep(2)

    assert [result.result()[0] for result in writes.values()] == [201] * 30
    assert sorted(yara.sees(notebook)) == sorted(text for _, text in writes)


def check_own_people():
    """A stuck write holds its sender's token, but too briefly to fail what waits for that."""
    notebook, cleo, mo, yara = new_match()
    other = start_match(cleo, mo, Person("Zed", "young_person"))
    with locked(notebook):
        first = threads.submit(send, cleo.token, "POST", f"{notebook}/end")
        time.sleep(0.2)
        writes = start_writes(notebook, [mo, yara], 1)
        time.sleep(1)
        replacement = threads.submit(yara.replace_token)
        assert write(other, mo, "elsewhere")[0] == 201
        replacement.result()
        assert [result.result()[0] for result in [first, *writes.values()]] == [503] * 3


with serving():
    check_short_lock()
    check_long_lock(each=15)
    check_long_lock(each=150)
    check_own_people()
