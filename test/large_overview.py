#!/usr/bin/env python3
"""Opens the overview, and the other pages, of large products that have just come in."""
import json

from harness.server import Server


def play_new_product(folder, screens, languages, length):
    """Each screen has 20 messages of its own. No page has room for every missing translation."""
    with Server(folder).running() as server:
        for first in range(0, screens, 25):
            catalog = {
                f"s{screen}": {f"m{screen}.{at}": "x" * length for at in range(20)}
                for screen in range(first, first + 25)
            }
            server.call("importing/add_all", catalog=json.dumps(catalog))
        for number in range(languages):
            tag = "q" + "".join(chr(ord("a") + digit) for digit in divmod(number, 26))
            name = f"Language {1000 - number:04}"
            server.call("languages/add", tag=tag, name=name, fallback="en")

        overview = server.call("overview/get")
        totals = [(it["missing"], it["outdated"], it["whole_screens"]) for it in overview["languages"]]
        assert totals == [(20 * screens, 0, 0)] * languages
        lacks = [[cell["lacks"] for cell in row["cells"]] for row in overview["screens"]]
        assert lacks == [[20] * languages] * screens

        # The last language to be added has the first name.
        top = [(it["name"], it["language"]["tag"], it["gap"]["holds_back"]) for it in overview["top"]]
        assert top == [(f"m0.{at}", tag, 1) for at in range(8)]

        message_id = server.call("messages/list")[0]["id"]
        server.call("languages/list")
        server.call("backlog/queue", tag=tag)
        server.call("previews/all", tag=tag)
        server.call("briefs/get", tag=tag, message_id=message_id)
        server.call("translations/of_message", message_id=message_id)

    server.print_slowest("overview/get")
    assert max(server.slowest.values()) < 10, server.slowest


play_new_product("many-messages", screens=1000, languages=40, length=10)
play_new_product("many-languages", screens=200, languages=250, length=100)
play_new_product("long-wording", screens=250, languages=40, length=2000)
