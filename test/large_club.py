#!/usr/bin/env python3
"""Has a secretary fill a club on the built server, which mails everyone who is in it each time."""
import os, tempfile, time
from support.league import SECRETARY, add_club, server, signed_in, wait_until

PEOPLE = 100
SLOWEST = 2  # seconds, where it should take a few thousandths


def notices_mailed(folder):
    with open(os.path.join(folder, "log")) as log:
        return log.read().count("was brought into Mull from outside, as a member. Their address is person-")


with tempfile.TemporaryDirectory() as folder, server(folder, "UTC0"):
    secretary = signed_in(SECRETARY)
    mull = add_club(secretary, "Mull")
    for n in range(PEOPLE):
        secretary.call("people/invite", name=f"Person {n}", email=f"person-{n}@example.com", role="member")

    slowest = 0
    for person in secretary.call("people/list"):
        if person["email"] != SECRETARY:
            started = time.monotonic()
            secretary.call("posts/appoint", club_id=mull, person_id=person["id"], post="member")
            slowest = max(slowest, time.monotonic() - started)

    print(f"The slowest appointment took {slowest:.3f} s.")
    assert slowest < SLOWEST
    wait_until(lambda: notices_mailed(folder) == PEOPLE * (PEOPLE + 1) // 2, "Not every notice was mailed once.")
