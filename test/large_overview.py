#!/usr/bin/env python3
"""Opens the overview, and the other pages, of large products that have just come in."""
import json

from large_product import call, serving, slowest


def play_new_product(folder, screens, languages, length):
    """Each screen has 20 messages of its own. No page has room for every missing translation."""
    with serving(folder):
        for first in range(0, screens, 25):
            catalog = {
                f"s{screen}": {f"m{screen}.{at}": "x" * length for at in range(20)}
                for screen in range(first, first + 25)
            }
            call("importing/add_all", catalog=json.dumps(catalog))
        for number in range(languages):
            tag = "q" + "".join(chr(ord("a") + digit) for digit in divmod(number, 26))
            call("languages/add", tag=tag, name=f"Language {1000 - number:04}", fallback="en")

        overview = call("overview/get")
        totals = [(it["missing"], it["outdated"], it["whole_screens"]) for it in overview["languages"]]
        assert totals == [(20 * screens, 0, 0)] * languages
        lacks = [[cell["lacks"] for cell in row["cells"]] for row in overview["screens"]]
        assert lacks == [[20] * languages] * screens

        # The last language to be added has the first name.
        top = [(it["name"], it["language"]["tag"], it["gap"]["holds_back"]) for it in overview["top"]]
        assert top == [(f"m0.{at}", tag, 1) for at in range(8)]

        message_id = call("messages/list")[0]["id"]
        call("languages/list")
        call("backlog/queue", tag=tag)
        call("previews/all", tag=tag)
        call("briefs/get", tag=tag, message_id=message_id)
        call("translations/of_message", message_id=message_id)

    print(f"{folder}: overview/get took {slowest['overview/get']:.2f} s")
    assert max(slowest.values()) < 10, slowest
    slowest.clear()


play_new_product("many-messages", screens=1000, languages=40, length=10)
play_new_product("many-languages", screens=200, languages=250, length=100)
play_new_product("long-wording", screens=250, languages=40, length=2000)
