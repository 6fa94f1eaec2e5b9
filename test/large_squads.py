#!/usr/bin/env python3
"""Sends the built server the largest sheets. Saves take turns, so a slow one holds up every club."""
import json, tempfile, time, urllib.error
from datetime import datetime, timedelta, timezone
from support.league import SECRETARY, Browser, add_club, appointed, server, signed_in

LARGEST_SQUAD = 500
SLOWEST = 2  # seconds, where it should take a few hundredths
TODAY = str(datetime.now(timezone.utc).date())


def hand_in(captain, match, club, newcomer_count):
    """Returns why it was refused, if it was."""
    shown = captain.call("sheets/own", match_id=match)["editor"]["entries"]
    newcomers = [{"row": n, "name": f"Éilidh {n * 7919 % 10007}", "score": n % 601} for n in range(newcomer_count)]
    change = {"was": shown, "now": {**shown, "shot_on": TODAY, "newcomers": newcomers}}
    started = time.monotonic()
    try:
        captain.call("sheets/save", match_id=match, club_id=club, change=change, is_for_witness=True)
    except urllib.error.HTTPError as refusal:
        return json.load(refusal)["message"]
    finally:
        took = time.monotonic() - started
        print(f"A sheet with {newcomer_count} newcomers took {took:.3f} s.")
        assert took < SLOWEST


def listed(match):
    """Returns each club's archers, as a visitor gets them."""
    started = time.monotonic()
    lists = Browser().call("squad_lists/of_match", id=match)
    took = time.monotonic() - started
    print(f"The squad lists took {took:.3f} s.")
    assert took < SLOWEST
    return [lists[side]["archers"] for side in ["first", "second"]]


with tempfile.TemporaryDirectory() as folder, server(folder, "UTC0"):
    secretary = signed_in(SECRETARY)
    mull, skye = add_club(secretary, "Mull"), add_club(secretary, "Skye")
    season = secretary.call("seasons/add", name="Spring", scoring="handicap")
    match = secretary.call("fixtures/add", season_id=season, first=mull, second=skye, round="portsmouth", day=TODAY)
    for name, club in [("mull", mull), ("skye", skye)]:
        witness = appointed(secretary, folder, f"{name}-witness", club, "witness")
        captain = appointed(secretary, folder, f"{name}-captain", club, "captain")
        assert hand_in(captain, match, club, 8000).startswith("A squad can have up to")
        assert hand_in(captain, match, club, LARGEST_SQUAD) is None
        assert hand_in(captain, match, club, 0) is None
        assert listed(match) == [[], []]
        witness.call("signing/sign", seen=witness.call("sheets/own", match_id=match)["paper"])

    duels = Browser().call("matches/one", id=match)["opened"]["comparison"]["duels"]
    assert len(duels) == LARGEST_SQUAD
    page = Browser().call("archers/one", club_id=skye, id=duels[-1]["second"]["archer_id"])
    assert page["rounds"] == [{"round": "portsmouth", "best": 0, "par": 0}]

    next_week = str(datetime.now(timezone.utc).date() + timedelta(days=7))
    later = secretary.call("fixtures/add", season_id=season, first=mull, second=skye, round="portsmouth", day=next_week)
    for archers in listed(later):
        assert sorted(it["par"] for it in archers if it["has_page"]) == list(range(LARGEST_SQUAD))
