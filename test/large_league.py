#!/usr/bin/env python3
"""Draws a season for 40 clubs on the built server, restarts it, and reads the season back."""
import tempfile, time
from datetime import date, timedelta
from support.league import SECRETARY, add_club, server, signed_in

CLUBS = 40

with tempfile.TemporaryDirectory() as folder:
    with server(folder, "NZDT-13"):
        secretary = signed_in(SECRETARY)
        clubs = [add_club(secretary, f"Club {n}") for n in range(CLUBS)]
        season = secretary.call("seasons/add", name="A long season")
        day = str(date.today() + timedelta(days=14))
        secretary.call("fixtures/draw", season_id=season, club_ids=clubs, round="portsmouth", day=day, weeks_apart=1)

    with server(folder, "NZDT-13"):
        started = time.monotonic()
        assert len(secretary.call("matches/list")) == CLUBS * (CLUBS - 1) // 2
        assert len(secretary.call("league/table")) == CLUBS
        print(f"The matches and the table took {time.monotonic() - started:.3f} s.")

        started = time.monotonic()
        assert [len(it["matches"]) for it in secretary.call("matches/of_club", club_id=clubs[0])] == [CLUBS - 1]
        print(f"One club's matches took {time.monotonic() - started:.3f} s.")
