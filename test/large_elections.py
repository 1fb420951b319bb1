#!/usr/bin/env python3
"""Tries the size limit on the built server. slow/finish_largest.py goes on through every decline."""
import os

from served_club import HEAVIEST, LARGEST_ROLL, Election, Refused, serving

with serving(os.environ["PROGRAM"], int(os.environ["PORT"]), LARGEST_ROLL) as club:
    too_large = Election(club, [(20, range(1000))] * 10)
    try:
        too_large.open_voting()
        raise AssertionError("it opened")
    except Refused as refusal:
        assert "It has 10,000 candidates" in str(refusal) and "It has 200,000 candidates" in str(refusal)
    assert too_large.stage() == "nominating"

    largest = Election(club, HEAVIEST)
    largest.open_voting()
    largest.vote_and_close()
    for _ in range(10):
        largest.decline(largest.seats()[0])
    largest.answer("seats/accept", largest.seats()[0])
    largest.check_result()
