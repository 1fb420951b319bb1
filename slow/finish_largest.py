#!/usr/bin/env python3
"""Shows that an election at the limit finishes, with full ballots and every decline that it can have.

It takes about ten minutes. Run `stet build`, and then this from the project's top.
"""
import os
import sys
import time
from pathlib import Path

sys.path.insert(0, str(Path(__file__).resolve().parent.parent / "test"))
from served_club import HEAVIEST, LARGEST_ROLL, Election, serving

ELECTIONS = {
    "40 for each of ten offices of 3 seats": (1000, [(3, range(40))] * 10),
    "the largest counts": (LARGEST_ROLL, HEAVIEST),
    "the longest ranking": (LARGEST_ROLL, [(3, range(400))]),
    "the most seats to an office": (LARGEST_ROLL, [(20, range(20))] * 3),
    "the most who leave a race": (LARGEST_ROLL, [(3, range(8))] * 50),
    "the most winners": (LARGEST_ROLL, [(5, range(5 * i, 5 * i + 5)) for i in range(48)]),
}

for name, (roll, shape) in ELECTIONS.items():
    started = time.monotonic()
    with serving(os.environ.get("PROGRAM", "tmp/main"), int(os.environ.get("PORT", 8099)), roll) as club:
        election = Election(club, shape)
        election.open_voting()
        election.vote_and_close()
        while seats := election.seats():
            if len(election.declined) % 50 == 0:
                election.check_result()
            election.decline(seats[-1])

        election.check_result()
        assert len(election.declined) == sum(len(candidates) for _, candidates in shape)
        assert election.stage() == "final"
        assert election.call("by_elections/related")["may_call"]

    print(f"{name}: {len(election.declined) + 1} counts in {time.monotonic() - started:.0f} s", flush=True)
