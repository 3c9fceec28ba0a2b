"""Asks the server and the model the same questions, and fails if their answers differ."""
import csv
import io
import random

from .model import with_lf
from .server import case_of


def compare(what, served, expected):
    expected = list(expected)
    for position, (got, wanted) in enumerate(zip(served, expected)):
        assert got == wanted, f"{what}, row {position}: the server has {got}, the model {wanted}"
    assert len(served) == len(expected), f"{what}: {len(served)} rows, and not {len(expected)}"


def served_gaps(wanted):
    return [
        (it["gap"]["holds_back"], it["gap"]["completes"], it["language"]["tag"], it["name"],
         it["status"])
        for it in wanted
    ]


def check_previews(server, model, tag):
    served = [
        (it["screen_name"], it["language"]["tag"], [line["text"] for line in it["lines"]])
        for it in server.call("previews/all", tag=tag)["previews"]
    ]
    compare(f"the previews for {tag}", served, model.previews(tag))


def check_queue(server, model, tag):
    queue = server.call("backlog/queue", tag=tag)
    compare(f"the ranking for {tag}", served_gaps(queue["wanted"]), model.queue(tag))
    done = [(it["name"], it["translation"]) for it in queue["done"]]
    compare(f"what's done in {tag}", done, model.done(tag))


def check_download(server, model, tag, scope):
    """Returns its rows."""
    file = server.call("sheet_downloads/get", tag=tag, scope=scope)
    assert file[0] == "\ufeff"
    rows = list(csv.DictReader(io.StringIO(file[1:], newline="")))
    compare(f"the download of {tag}", rows, model.download(tag, scope))
    return rows


def check_review(server, model, tag, rows):
    """Returns the ready rows as the model has them, and as the server does."""
    file, columns = io.StringIO(), random.sample(["name", "original", tag, "saved", "note"], 5)
    sheet = csv.DictWriter(file, columns, extrasaction="ignore", delimiter=pick(",;"),
                           lineterminator=pick(["\n", "\r\n"]))
    sheet.writeheader()
    sheet.writerows(rows)
    converted = with_lf(file.getvalue()).replace("\n", pick(["\n", "\r\n", "\r"]))
    review = server.call("sheet_uploads/review", file=pick([file.getvalue(), converted]), tag=tag)

    verdicts = [model.verdict(tag, row) for row in rows]
    served = [(it["row"]["number"], case_of(it["verdict"])) for it in review["rows"]]
    compare(f"the review of {tag}", served, list(enumerate(verdicts, 2)))

    ready = [row for row, verdict in zip(rows, verdicts) if verdict == "ready"]
    assert review["completes"] == model.screens_completed_by(tag, {row["name"] for row in ready})
    return ready, [it["row"] for it in review["rows"] if it["verdict"] == "ready"]


def check_replacements(server, model, tag, terms):
    """Returns the ready ones as the model has them, and as the server does."""
    found = server.call("replacing/list", tag=tag, terms=terms)
    expected = list(model.replacements(tag, **terms))
    served = [
        (it["name"], it["listed"]["text"], it.get("would_read"), case_of(it["outcome"]))
        for it in found
    ]
    compare(f"replacing {terms['find']!r} in {tag}", served, expected)
    ready = [
        (name, after, model.save_counts[tag, name])
        for name, _, after, outcome in expected if outcome == "ready"
    ]
    return ready, [it["listed"] for it in found if it["outcome"] == "ready"]


def check_overview(server, model):
    overview, tags = server.call("overview/get"), model.translated_tags()
    compare("the ranking across languages", served_gaps(overview["top"]), model.top_eight())
    compare("the totals", overview["languages"], [model.progress(tag) for tag in tags])
    compare(
        "the table of screens",
        [(row["name"], row["cells"]) for row in overview["screens"]],
        [(screen, [model.cell(tag, names) for tag in tags])
         for screen, names in model.counted_screens()],
    )


def check_lists(server, model):
    tags = ["en"] + model.translated_tags()
    compare(
        "the languages",
        [([along["tag"] for along in it["chain"]], it["translation_count"])
         for it in server.call("languages/list")],
        [(model.chain(tag), model.translation_count(tag)) for tag in tags],
    )
    served = [
        (it["name"], it["original"], it["current"], it["outdated"], it["missing"])
        for it in server.call("messages/list")
    ]
    compare("the messages", served, model.message_tallies())


def check_everything(server, model):
    for tag in model.language_names:
        check_previews(server, model, tag)
        check_queue(server, model, tag)
    tag = pick(model.fallbacks)
    untouched = check_download(server, model, tag, "everything")
    assert check_review(server, model, tag, untouched) == ([], [])
    check_overview(server, model)
    check_lists(server, model)


def pick(items):
    """Sorts them first, so that a seed repeats its run."""
    return random.choice(sorted(items))
