#!/usr/bin/env python3
"""Replaces a term in 10,003 translations on the built server, and compares it with the model."""
from large_product import Desk, call, case_of, check_queue, happenings, serving, slowest


def play_large_replacement(folder, length):
    """Lists results that are too long, saves some that fit, and restarts the server."""
    with serving(folder):
        desk = Desk(10_003, 500, languages=1, translations=0, spread=1)
        desk.translate_by_sheet(lambda original: f"Un e-mail à {original} ".ljust(length, "z"))

        # These would take gigabytes, so the model isn't asked.
        found = call("replacing/list", tag="qaa", terms={"find": "z", "replacement": "y" * 100_000})
        assert [case_of(it["outcome"]) for it in found] == ["skipped"] * 10_003

        # These are about the longest that are shown.
        desk.list_replacements("qaa", "e-mail", "y" * (8000 - length))
        desk.list_replacements("qaa", "e-mail", "courriel")
        desk.save_a_list()
        assert happenings.pop("replaced a term") == 10_003
    with serving(folder):
        check_queue(desk.model, "qaa")

    for export in ["replacing/list", "replacing/save"]:
        print(f"at {length} characters, {export} took up to {slowest[export]:.2f} s")


play_large_replacement("replacement", length=100)
assert slowest["replacing/list"] < 5 and slowest["replacing/save"] < 5

# These are as long as 10,003 can be and still come in by one upload.
play_large_replacement("largest-replacement", length=1950)
