#!/usr/bin/env python3
"""Takes the built server through a notebook of the longest entries, and prints its slowest answers.

The notebook has 2,000 entries, or with --full, all 10,000 that the quotas allow. With --lapse, the
mentor's choice lapses instead of being made.
"""
import sys
import time

from service import Person, call, id_of, new_match, serving, slowest, start_match

QUOTA = 5_000
EACH = QUOTA if "--full" in sys.argv else 1_000
LONGEST = "\U0001f600" * 10_000
QUOTE = "\U0001f600" * 80 + "\u2026"


class LongNotebook:
    """A page of goals, and then one chain of replies under the last. Each is as long as can be."""

    def __init__(self):
        self.path, self.cleo, self.mo, self.yara = new_match()

        # The goals are escaped to make the largest body, and the replies aren't, to save time.
        goal, authors = {"kind": "goal", "text": LONGEST}, [self.mo, self.yara]
        self.goals = [self.post(authors[n % 2], "/entries", goal, 201)["id"] for n in range(100)]
        self.replies = []
        parent = self.goals[-1]
        for n in range(2 * EACH - len(self.goals)):
            path = f"/entries/{parent}/replies"
            parent = self.post(authors[n % 2], path, {"text": LONGEST}, 201, escapes=False)["id"]
            self.replies.append(parent)
        if EACH == QUOTA:
            assert self.post(self.mo, "/entries", goal, 409)["code"] == "over_quota"

    def get(self, person, rest):
        return call(person.token, "GET", self.path + rest)

    def post(self, person, rest, body=None, status=200, **options):
        return call(person.token, "POST", self.path + rest, body, status, **options)


def check_largest_page(book):
    """That's the second, which has 100 replies that each quote another entry."""
    page = book.get(book.cleo, "/entries?limit=100")
    assert [entry["quote"] for entry in page["items"]] == [None] * 100
    page = book.get(book.cleo, f"/entries?limit=100&after={page['next']}")
    assert [(entry["text"], entry["quote"]) for entry in page["items"]] == [(LONGEST, QUOTE)] * 100


def carry_every_goal(book, new_mentor):
    """Returns the new notebook's path."""
    notebook = start_match(book.cleo, new_mentor, book.yara)
    carry = {"from_notebook_id": id_of(book.path), "goal_ids": book.goals}
    call(book.yara.token, "POST", f"{notebook}/carried-goals", carry, 201)
    return notebook


def check_largest_lists(book):
    goals, replies = book.goals, book.replies
    mistaken = {"keep": goals + replies + [0], "keep_threads": goals}
    book.post(book.mo, "/choice", mistaken, 409)
    preview = book.post(book.mo, "/choice/preview", {"keep": [], "keep_threads": goals})
    assert preview["keeps"] == goals + replies
    assert book.post(book.yara, "/choice/preview", {"keep": replies[-1:]}) == {
        "keeps": replies[-1:],
        "gives_up": goals + replies[:-1],
        "goals_given_up": goals,
        "placeholders": goals[-1:] + replies[:-1],
    }


def give_up_all_but_the_last_reply(book):
    if "--lapse" in sys.argv:
        book.post(book.cleo, "/notice", status=204)
        time.sleep(1)
        book.post(book.cleo, "/lapse", status=204)
    else:
        book.post(book.mo, "/choice", {"keep": []}, 204)
    assert book.mo.entries(book.path) == []
    book.post(book.yara, "/choice", {"keep": book.replies[-1:]}, 204)


def check_the_rest_is_held(book, hold):
    worklist = call(book.cleo.token, "GET", "/closing")
    assert [item["only_held"] for item in worklist["items"]] == [2 * EACH - 1]
    assert book.get(book.cleo, f"/entries/{book.goals[0]}/why")["held_by"] == [hold]


def destroy_everything(book, hold):
    """The release leaves a chain of placeholders, which one removal then takes away."""
    book.post(book.cleo, f"/holds/{hold}/release", status=204)
    left = book.yara.entries(book.path)
    assert [entry["state"] for entry in left] == ["placeholder"] * len(book.replies) + ["whole"]
    assert left[-1]["quote"] is None
    call(book.yara.token, "DELETE", f"{book.path}/entries/{book.replies[-1]}", status=204)
    assert book.cleo.entries(book.path) == []


def run():
    book = LongNotebook()
    check_largest_page(book)

    book.post(book.mo, "/end", status=204)
    nia = Person("Nia", "mentor")
    new_notebook = carry_every_goal(book, nia)

    hold = book.post(book.cleo, "/holds", {"reason": LONGEST}, 201)["id"]
    check_largest_lists(book)
    give_up_all_but_the_last_reply(book)
    check_the_rest_is_held(book, hold)
    destroy_everything(book, hold)
    assert nia.sees(new_notebook) == [LONGEST] * 100


try:
    with serving(NOTICE_SECONDS="1"):
        run()
finally:
    for route, seconds in slowest.items():
        print(f"{seconds * 1000:7.0f} ms  {route}")
