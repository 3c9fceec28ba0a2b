#!/usr/bin/env python3
"""Replaces a term in 10,003 translations on the built server, and compares it with the model."""
from harness.changes import Desk
from harness.comparisons import check_queue
from harness.server import Server, case_of


def play_large_replacement(server, length):
    """Lists results that are too long, saves some that fit, and restarts the server."""
    with server.running():
        desk = Desk(server, 10_003, 500, languages=1, translations=0, spread=1)
        desk.translate_by_sheet(lambda original: f"Un e-mail à {original} ".ljust(length, "z"))

        # These would take gigabytes, so the model isn't asked.
        terms = {"find": "z", "replacement": "y" * 100_000}
        found = server.call("replacing/list", tag="qaa", terms=terms)
        assert [case_of(it["outcome"]) for it in found] == ["skipped"] * 10_003

        # These are about the longest that are shown.
        desk.list_replacements("qaa", "e-mail", "y" * (8000 - length))
        desk.list_replacements("qaa", "e-mail", "courriel")
        assert desk.save_a_list() == 10_003
    with server.running():
        check_queue(server, desk.model, "qaa")
    server.print_slowest("replacing/list", "replacing/save")


ordinary = Server("replacement")
play_large_replacement(ordinary, length=100)
assert ordinary.slowest["replacing/list"] < 5 and ordinary.slowest["replacing/save"] < 5

# These are as long as 10,003 can be and still come in by one upload.
play_large_replacement(Server("largest-replacement"), length=1950)
