#!/usr/bin/env python3
"""Opens the overview of a large product that has just come in, on the built server."""
import json

from large_product import call, serving, slowest

with serving("new-product"):
    for first in range(0, 1000, 100):
        catalog = {
            f"s{screen}": {f"m{screen}.{at}": f"Message {at}" for at in range(20)}
            for screen in range(first, first + 100)
        }
        call("importing/add_all", catalog=json.dumps(catalog))
    for number in range(40):
        tag = f"q{'ab'[number // 20]}{chr(ord('a') + number % 20)}"
        call("languages/add", tag=tag, name=f"Language {99 - number}", fallback="en")

    overview = call("overview/get")
    totals = [(it["missing"], it["outdated"], it["whole_screens"]) for it in overview["languages"]]
    assert totals == [(20_000, 0, 0)] * 40 and len(overview["screens"]) == 1000
    top = [(it["name"], it["language"]["name"], it["gap"]["holds_back"]) for it in overview["top"]]
    assert top == [(f"m0.{at}", "Language 60", 1) for at in range(8)]

print(f"overview/get took up to {slowest['overview/get']:.2f} s")
assert slowest["overview/get"] < 10
