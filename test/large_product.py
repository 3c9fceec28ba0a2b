#!/usr/bin/env python3
"""Changes a product on the built server, and compares its answers with a plain model's."""
import json
import os
import random

from harness.changes import Desk
from harness.comparisons import check_everything, pick
from harness.server import Server


def play(folder, product, rounds, changes_per_round):
    """Compares at the start, after each round, and after killing and restarting the server.

    Returns what happened.
    """
    server = Server(folder)
    with server.running():
        desk = Desk(server, **product)
        check_everything(server, desk.model)
        for _ in range(rounds):
            for _ in range(changes_per_round):
                desk.change_something()
            check_everything(server, desk.model)
    with server.running():
        check_everything(server, desk.model)
    server.print_slowest()
    return desk.happenings


def play_unchanged(folder, product):
    with Server(folder).running() as server:
        check_everything(server, Desk(server, **product).model)
    server.print_slowest()


def play_lopsided(folder, messages, screens):
    """At these sizes, work that grows with their square runs into the server's limit on CPU."""
    with Server(folder).running() as server:
        desk = Desk(server, messages, screens, languages=1, translations=0, spread=1)
        model, tag, name = desk.model, pick(desk.model.fallbacks), "m0"
        catalog = {
            screen: {name: model.originals[name] for name in names}
            for screen, names in model.screens.items()
        }
        assert server.call("importing/add_all", catalog=json.dumps(catalog)) == 0
        desk.save(tag, name, model.originals[name])
        server.call("briefs/get", tag=tag, message_id=desk.message_ids[name])
        server.call("previews/one", tag=tag, screen_id=desk.screen_ids["s0"])
        model.notes[name] = "This is on many screens, or on a long one."
        desk.update_message(name, note=model.notes[name])
        desk.translate_by_sheet(lambda original: f"{tag} for {original}")
        desk.list_replacements(tag, "for", "from")
        desk.save_a_list()
        desk.delete_messages(set(list(model.originals)[:10_000]))
        check_everything(server, model)
    server.print_slowest()


random.seed(int(os.environ.get("SEED", 1)))
large = {"messages": 3000, "screens": 300, "languages": 20, "translations": 2000}
small = {"messages": 12, "screens": 6, "languages": 4, "translations": 24}

# In a small product, changes often meet, and the ranking across languages keeps shifting.
happenings = play("small", {**small, "spread": 3}, rounds=470, changes_per_round=1)
happenings += play("branching", {**large, "spread": 3}, rounds=1, changes_per_round=470)
play_unchanged("straight", {**large, "spread": 1})

# A catalog with no screens of its own comes in as one long screen.
play_lopsided("flat", messages=50_000, screens=1)
play_lopsided("scattered", messages=12_000, screens=12_000)

# So that a change to the harness can't quietly stop trying these.
for happening in ["outdated after a rewrite", "current after a rewrite", "was rewritten",
                  "would make a loop", "falls back on", "removed a language", "blank", "unknown",
                  "rewritten", "unchanged", "conflict", "invalid", "ready", "stale_review",
                  "skipped while current", "skipped while outdated", "replaced a term",
                  "stale_list"]:
    assert happenings[happening] > 0, f"This never happened: {happening}"
