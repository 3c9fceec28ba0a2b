#!/usr/bin/env python3
"""Changes a product on the built server, and compares its answers with a plain model's."""
import csv
import http.client
import io
import json
import os
import random
import re
import subprocess
import time
from collections import Counter
from concurrent.futures import ThreadPoolExecutor
from contextlib import contextmanager

EMAIL, PASSWORD = "admin@example.com", "a-long-password"
session, slowest, happenings = {}, {}, Counter()


# ## The server


def call(export, refusal=None, file=None, **arguments):
    """Expects the call to succeed, or else to be refused with the words in `refusal`."""
    start = time.monotonic()
    connection = http.client.HTTPConnection("127.0.0.1", int(os.environ["PORT"]), timeout=60)
    sent, kind = with_file(arguments, file) if file else (json.dumps(arguments), "application/json")
    headers = {"content-type": kind, **session}
    connection.request("POST", f"/_calls/{export}", sent.encode(), headers)
    reply = connection.getresponse()
    body = reply.read()
    connection.close()
    slowest[export] = max(slowest.get(export, 0), time.monotonic() - start)
    if refusal:
        assert reply.status == 400 and refusal in body.decode(), (export, reply.status, body)
        happenings[refusal] += 1
        return None
    assert reply.status == 200, (export, reply.status, body)
    if cookies := reply.headers.get_all("set-cookie"):
        session["cookie"] = "; ".join(cookie.split(";")[0] for cookie in cookies)
    return json.loads(body)


def with_file(arguments, file):
    parts = {'"arguments"': json.dumps({**arguments, "file": 1}), '"file"; filename="a.csv"': file}
    form = "".join(
        f"--cut\r\ncontent-disposition: form-data; name={name}\r\n\r\n{text}\r\n"
        for name, text in parts.items()
    )
    return f"{form}--cut--\r\n", "multipart/form-data; boundary=cut"


def sign_in():
    for _ in range(300):
        try:
            return call("account/sign_in", email=EMAIL, password=PASSWORD)
        except ConnectionError:
            time.sleep(0.1)
    raise SystemExit("The server didn't start.")


@contextmanager
def serving(folder):
    settings = {**os.environ, "ADMIN_EMAIL": EMAIL, "ADMIN_PASSWORD": PASSWORD, "DATA": folder}
    with open("server.log", "a") as log:
        with subprocess.Popen([os.environ["PROGRAM"]], env=settings, stderr=log) as server:
            try:
                sign_in()
                yield
            finally:
                server.kill()


# ## The model, which is written from SPEC.md and NOTES.md


class Model:
    def __init__(self):
        self.fallbacks = {}  # by tag, for every language but English
        self.language_names = {"en": "English"}
        self.originals = {}  # by the message's name, oldest first
        self.notes = {}  # by the message's name
        self.screens = {}  # the names of each one's messages
        self.translations = {}  # (tag, name) gives (text, the original that it was made from)
        self.save_counts = Counter()  # by (tag, name), and never reset

    def save(self, tag, name, text, source):
        self.translations[tag, name] = (with_lf(text), with_lf(source))
        self.save_counts[tag, name] += 1

    def chain(self, tag):
        return [tag] if tag == "en" else [tag] + self.chain(self.fallbacks[tag])

    def translated_tags(self):
        return sorted(self.fallbacks, key=self.language_names.get)

    def status(self, tag, name):
        if tag == "en":
            return "current"
        if (tag, name) not in self.translations:
            return "missing"
        return "current" if self.translations[tag, name][1] == self.originals[name] else "outdated"

    def wording(self, tag, name):
        return self.originals[name] if tag == "en" else self.translations[tag, name][0]

    def lacking(self, tag, names):
        return [name for name in names if self.status(tag, name) != "current"]

    def shown_in(self, tag, names):
        return next(along for along in self.chain(tag) if not self.lacking(along, names))

    def gaps(self, tag):
        """Each is (holds back, completes, tag, name, status), with the oldest message first."""
        lacks = [self.lacking(tag, names) for names in self.screens.values()]
        held_back = Counter(name for names in lacks for name in names)
        completed = Counter(names[0] for names in lacks if len(names) == 1)
        return [
            (held_back[name], completed[name], tag, name, self.status(tag, name))
            for name in self.lacking(tag, self.originals)
        ]

    def saved(self, tag, name):
        return self.translations.get((tag, name), ("", ""))[0]

    def verdict(self, tag, row):
        """No original here has a placeholder, so any brace is an invented one."""
        row = {column: with_lf(cell) for column, cell in row.items()}
        name, text = row["name"], row[tag]
        if not text.strip():
            return "blank"
        if name not in self.originals:
            return "unknown"
        if row["original"] != self.originals[name]:
            return "rewritten"
        if text == self.saved(tag, name) and self.status(tag, name) == "current":
            return "unchanged"
        if row["saved"] != self.saved(tag, name):
            return "conflict"
        return "invalid" if len(text) > 2000 or "{" in text else "ready"

    def replacements(self, tag, find, replacement):
        """Each is (name, as it reads, as it would read, outcome)."""
        for name in sorted(self.originals):
            if find in (text := self.saved(tag, name)):
                after = text.replace(find, replacement)
                is_valid = after.strip() and len(after) <= 2000 and "{" not in after
                is_valid = is_valid and formats(after) == formats(text)
                outcome = "ready" if is_valid and self.status(tag, name) == "current" else "skipped"
                yield name, text, after if len(after.encode()) <= 8000 else None, outcome


def with_lf(text):
    return re.sub(r"\r\n?", "\n", text)


def formats(text):
    return re.findall(r"%(?:\d+\$)?[sdf@]", text)


def ranked(gaps):
    return sorted(gaps, key=lambda gap: (-gap[0], -gap[1]))


# ## Comparing the two


def compare(what, served, expected):
    for position, (got, wanted) in enumerate(zip(served, expected)):
        assert got == wanted, f"{what}, row {position}: the server has {got}, the model {wanted}"
    assert len(served) == len(expected), f"{what}: {len(served)} rows, and not {len(expected)}"


def served_gaps(wanted):
    return [
        (it["gap"]["holds_back"], it["gap"]["completes"], it["language"]["tag"], it["name"],
         it["status"])
        for it in wanted
    ]


def check_previews(model, tag):
    served = [
        (it["screen_name"], it["language"]["tag"], [line["text"] for line in it["lines"]])
        for it in call("previews/all", tag=tag)["previews"]
    ]
    expected = []
    for screen, names in sorted(model.screens.items()):
        shown = model.shown_in(tag, names)
        expected.append((screen, shown, [model.wording(shown, name) for name in names]))
    compare(f"the previews for {tag}", served, expected)


def check_queue(model, tag):
    queue = call("backlog/queue", tag=tag)
    compare(f"the ranking for {tag}", served_gaps(queue["wanted"]), ranked(model.gaps(tag)))
    done = [name for name in sorted(model.originals) if model.status(tag, name) == "current"]
    compare(
        f"what's done in {tag}",
        [(it["name"], it["translation"]) for it in queue["done"]],
        [(name, model.wording(tag, name)) for name in done],
    )


def check_download(model, tag, scope):
    """Returns its rows. No wording here needs a mark."""
    names = [gap[3] for gap in ranked(model.gaps(tag))]
    if scope == "everything":
        names += sorted(set(model.originals) - set(names))
    screens = {name: [] for name in model.originals}
    for screen, on_it in sorted(model.screens.items()):
        for name in on_it:
            screens[name].append(screen)

    def row(name):
        saved = model.saved(tag, name)
        current = saved if model.status(tag, name) == "current" else ""
        return {"name": name, "original": model.originals[name], tag: current, "saved": saved,
                "note": model.notes.get(name, ""), "screens": ", ".join(screens[name])}

    file = call("sheet_downloads/get", tag=tag, scope=scope)
    assert file[0] == "\ufeff"
    rows = list(csv.DictReader(io.StringIO(file[1:], newline="")))
    compare(f"the download of {tag}", rows, [row(name) for name in names])
    return rows


def check_review(model, tag, rows):
    """Returns each ready row, as the model has it and as the server does."""
    file, columns = io.StringIO(), random.sample(["name", "original", tag, "saved", "note"], 5)
    sheet = csv.DictWriter(file, columns, extrasaction="ignore", delimiter=pick(",;"),
                           lineterminator=pick(["\n", "\r\n"]))
    sheet.writeheader()
    sheet.writerows(rows)
    converted = with_lf(file.getvalue()).replace("\n", pick(["\n", "\r\n", "\r"]))
    review = call("sheet_uploads/review", file=pick([file.getvalue(), converted]), tag=tag)

    verdicts = [model.verdict(tag, row) for row in rows]
    served = [(it["row"]["number"], case_of(it["verdict"])) for it in review["rows"]]
    compare(f"the review of {tag}", served, list(enumerate(verdicts, 2)))
    happenings.update(verdicts)

    ready = [(row, it["row"]) for row, it in zip(rows, review["rows"]) if it["verdict"] == "ready"]
    ready_names = {row["name"] for row, _ in ready}
    lacks = [set(model.lacking(tag, names)) for names in model.screens.values()]
    assert review["completes"] == sum(1 for names in lacks if names and names <= ready_names)
    return ready


def check_replacements(model, tag, terms):
    """Returns each ready one, as the model has it and as the server does."""
    found = call("replacing/list", tag=tag, terms=terms)
    expected = list(model.replacements(tag, **terms))
    served = [
        (it["name"], it["listed"]["text"], it.get("would_read"), case_of(it["outcome"]))
        for it in found
    ]
    compare(f"replacing {terms['find']!r} in {tag}", served, expected)
    happenings.update(
        f"{outcome} while {model.status(tag, name)}" for name, _, _, outcome in expected
    )
    return [
        (name, after, model.save_counts[tag, name], it["listed"])
        for (name, _, after, outcome), it in zip(expected, found) if outcome == "ready"
    ]


def case_of(variant):
    return variant if isinstance(variant, str) else next(iter(variant))


def check_overview(model):
    overview, tags = call("overview/get"), model.translated_tags()
    holdups = [gap for tag in tags for gap in model.gaps(tag) if gap[0] > 0]
    compare("the ranking across languages", served_gaps(overview["top"]), ranked(holdups)[:8])
    screens = [(screen, names) for screen, names in sorted(model.screens.items()) if names]

    def progress(tag):
        statuses = Counter(model.status(tag, name) for name in model.originals)
        return {
            "language": {"tag": tag, "name": model.language_names[tag]},
            "whole_screens": sum(not model.lacking(tag, names) for _, names in screens),
            "missing": statuses["missing"],
            "outdated": statuses["outdated"],
        }

    def cell(tag, names):
        shown = model.shown_in(tag, names)
        return {
            "tag": tag,
            "shown_in": model.language_names[shown],
            "is_original": shown == "en",
            "lacks": len(model.lacking(tag, names)),
        }

    compare("the totals", overview["languages"], [progress(tag) for tag in tags])
    compare(
        "the table of screens",
        [(row["name"], row["cells"]) for row in overview["screens"]],
        [(screen, [cell(tag, names) for tag in tags]) for screen, names in screens],
    )


def check_lists(model):
    saved_counts = Counter(tag for tag, _ in model.translations)
    compare(
        "the languages",
        [([along["tag"] for along in it["chain"]], it["translation_count"])
         for it in call("languages/list")],
        [(model.chain(tag), saved_counts[tag]) for tag in ["en"] + model.translated_tags()],
    )

    statuses, expected = ["current", "outdated", "missing"], []
    for name, original in sorted(model.originals.items()):
        counts = Counter(model.status(tag, name) for tag in model.fallbacks)
        expected.append([name, original] + [counts[status] for status in statuses])
    served = [[it[key] for key in ["name", "original"] + statuses] for it in call("messages/list")]
    compare("the messages", served, expected)


def check(model):
    for tag in model.language_names:
        check_previews(model, tag)
        check_queue(model, tag)
    tag = pick(model.fallbacks)
    assert check_review(model, tag, check_download(model, tag, "everything")) == []
    check_overview(model)
    check_lists(model)


# ## Changing both


class Desk:
    """Makes each change on the server and in the model."""

    def __init__(self, messages, screens, languages, translations, spread, length=0):
        self.model = Model()
        self.sheets, self.reviews = [], []  # Each is a tag and its rows, and grows stale.
        self.lists = []  # Each is a tag, its terms and what's ready, and grows stale too.
        self.admin_id = call("people/list")[0]["id"]
        self.import_screens(messages, screens, length)
        for letter in "abcdefghijklmnopqrstuvwxyz"[:languages]:
            self.add_language(f"qa{letter}", spread)
        while len(self.model.translations) < translations:
            self.translate_a_screen()

    def import_screens(self, message_count, screen_count, length):
        """Each screen has messages of its own, and shares a few of the first twenty."""
        names, model = [f"m{number}" for number in range(message_count)], self.model
        catalog = {}
        for number in range(screen_count):
            on_it = names[number::screen_count] + random.sample(names[:20], 3)
            catalog[f"s{number}"] = {name: f"en {name}".ljust(length, ".") for name in on_it}
        assert call("importing/add_all", catalog=json.dumps(catalog)) == message_count
        for screen, originals in catalog.items():
            model.screens[screen] = list(originals)
            model.originals.update(originals)
        self.message_ids = {it["name"]: it["id"] for it in call("messages/list")}
        self.screen_ids = {it["name"]: it["id"] for it in call("screens/list")}

    def add_language(self, tag, spread):
        """It falls back on one of the latest `spread` languages, so 1 makes a straight chain."""
        fallback = random.choice(list(self.model.language_names)[-spread:])
        name = self.new_language_name(tag)
        call("languages/add", tag=tag, name=name, fallback=fallback)
        self.model.fallbacks[tag], self.model.language_names[tag] = fallback, name
        now = self.settings(tag)
        call("languages/update", tag=tag, change={"was": {**now, "translator_ids": []}, "now": now})

    def new_language_name(self, tag):
        """Ties go by name, so names mustn't be in the order of their tags."""
        return f"{random.choice('abcdefgh')}{tag}"

    def settings(self, tag):
        return {
            "name": self.model.language_names[tag],
            "fallback": self.model.fallbacks[tag],
            "translator_ids": [self.admin_id],
        }

    def save(self, tag, name, source):
        was, _ = self.model.translations.get((tag, name), ("", ""))
        change, message_id = {"was": was, "now": f"{tag} for {source}"}, self.message_ids[name]
        refusal = "was rewritten" if source != self.model.originals[name] else None
        call("translations/save", refusal, tag=tag, message_id=message_id, source=source,
             change=change)
        if not refusal:
            self.model.save(tag, name, change["now"], source)

    def translate_a_screen(self):
        """Translates all of it, or all but one message."""
        tag, screen = pick(self.model.fallbacks), pick(self.model.screens)
        names = self.model.screens[screen][random.randrange(2):]
        with ThreadPoolExecutor(8) as pool:
            list(pool.map(lambda name: self.save(tag, name, self.model.originals[name]), names))

    def remove_a_translation(self):
        tag, name = pick(self.model.translations)
        text, _ = self.model.translations.pop((tag, name))
        call("translations/remove", tag=tag, message_id=self.message_ids[name], text=text)

    def pick_message(self):
        """The more screens that share a message, the likelier it is."""
        uses = [name for names in self.model.screens.values() for name in names]
        return random.choice(uses + list(self.model.originals))

    def update_message(self, name, **fields):
        message_id = self.message_ids[name]
        was = call("messages/get", id=message_id)
        call("messages/update", id=message_id, change={"was": was, "now": {**was, **fields}})

    def rewrite_a_message(self):
        """There are few wordings, so some rewrites undo others. A late save follows each one."""
        name = self.pick_message()
        before = self.model.originals[name]
        after = pick({f"en {name}", f"En {name}", f"en {name} ", f"en\n{name}"} - {before})
        self.update_message(name, original=after.replace("\n", pick(["\n", "\r\n", "\r"])))
        self.model.originals[name] = after
        for tag in self.model.fallbacks:
            happenings[f"{self.model.status(tag, name)} after a rewrite"] += 1
        self.save(pick(self.model.fallbacks), name, before)

    def delete_messages(self, doomed):
        model = self.model
        call("messages/delete", seen=[it for it in call("messages/list") if it["name"] in doomed])
        model.originals = {name: it for name, it in model.originals.items() if name not in doomed}
        model.translations = {
            key: it for key, it in model.translations.items() if key[1] not in doomed
        }
        for names in model.screens.values():
            names[:] = [name for name in names if name not in doomed]

    def replace_a_message(self):
        """Deletes it, and adds one with the same name and words, which has to start afresh."""
        name, model = self.pick_message(), self.model
        original = model.originals[name]
        self.delete_messages({name})

        screens = random.sample(sorted(model.screens), random.randrange(4))
        details = {"name": name, "original": original, "screens": screens}
        self.message_ids[name] = call("messages/add", details=details)
        model.originals[name] = original
        for screen in screens:
            model.screens[screen].append(name)

    def choose_a_messages_screens(self):
        name, screens = self.pick_message(), random.sample(sorted(self.model.screens), 2)
        self.update_message(name, screens=screens)
        for screen, names in self.model.screens.items():
            if screen in screens and name not in names:
                names.append(name)
            elif screen not in screens and name in names:
                names.remove(name)

    def replace_a_screen(self):
        """Deletes it, and adds an empty one."""
        screen = pick(self.model.screens)
        ids = [self.message_ids[name] for name in self.model.screens[screen]]
        call("screens/delete", id=self.screen_ids[screen], message_ids=ids)
        self.screen_ids[screen] = call("screens/add", name=screen)
        self.model.screens[screen] = []

    def redirect_a_language(self):
        """Renames it in the same call, so a refusal has to leave its name alone too."""
        tag, fallback = pick(self.model.fallbacks), pick(self.model.language_names)
        was, name = self.settings(tag), self.new_language_name(tag)
        refusal = "would make a loop" if tag in self.model.chain(fallback) else None
        change = {"was": was, "now": {**was, "name": name, "fallback": fallback}}
        call("languages/update", refusal, tag=tag, change=change)
        if not refusal:
            self.model.fallbacks[tag], self.model.language_names[tag] = fallback, name

    def replace_a_language(self):
        """Removes it, and adds one with the same tag, which has to start afresh."""
        tag, model = pick(self.model.fallbacks), self.model
        kept = {key: it for key, it in model.translations.items() if key[0] != tag}
        refusal = "falls back on" if tag in model.fallbacks.values() else None
        count = len(model.translations) - len(kept)
        call("languages/remove", refusal, tag=tag, translation_count=count)
        if not refusal:
            happenings["removed a language"] += 1
            del model.fallbacks[tag], model.language_names[tag]
            model.translations = kept
            self.add_language(tag, spread=3)

    def fill_in_a_sheet(self):
        tag = pick(self.model.fallbacks)
        rows = check_download(self.model, tag, pick(["to_do", "everything"]))[:12]
        for row in rows:
            texts = [row[tag], row["saved"], " ", "{x}", "x" * 2001, ' é, "a";\r\nb ', "Another",
                     "Send %s for %1$d"]
            row[tag] = random.choice(texts)
        rows.append({"name": "nowhere", "original": "Gone", tag: "Parti", "saved": ""})
        self.sheets.append((tag, rows))

    def review_a_sheet(self):
        tag, rows = random.choice(self.sheets[-4:])
        self.reviews.append((tag, check_review(self.model, tag, rows)))

    def save_a_review(self):
        tag, ready = self.reviews.pop()
        is_stale = any(self.model.verdict(tag, row) != "ready" for row, _ in ready)
        refusal = "stale_review" if is_stale else None
        call("sheet_uploads/save", refusal, tag=tag, rows=[served for _, served in ready])
        if not refusal:
            for row, _ in ready:
                self.model.save(tag, row["name"], row[tag], row["original"])

    def translate_by_sheet(self, translate):
        tag = pick(self.model.fallbacks)
        rows = check_download(self.model, tag, "to_do")
        for row in rows:
            row[tag] = translate(row["original"])
        self.reviews.append((tag, check_review(self.model, tag, rows)))
        self.save_a_review()
        assert self.model.gaps(tag) == []

    def list_replacements(self, tag, find, replacement):
        terms = {"find": find, "replacement": replacement}
        self.lists.append((tag, terms, check_replacements(self.model, tag, terms)))

    def list_a_term(self):
        find = pick(["en", "En", " ", "m1", "for ", "Another", "oo", "é", "d"])
        replacement = pick({"", "en", "ooo", "é é", "{x}", "%@", "x" * 1990} - {find})
        self.list_replacements(pick(self.model.fallbacks), find, replacement)

    def save_a_list(self):
        (tag, terms, ready), model = self.lists.pop(), self.model
        is_stale = any(
            model.save_counts[tag, name] != save_count
            or name not in model.originals
            or model.status(tag, name) != "current"
            for name, _, save_count, _ in ready
        )
        refusal = "stale_list" if is_stale else None
        call("replacing/save", refusal, tag=tag, terms=terms, ready=[it[3] for it in ready])
        if not refusal:
            happenings["replaced a term"] += len(ready)
            for name, after, _, _ in ready:
                model.save(tag, name, after, model.originals[name])

    def change_something(self):
        weights = {
            self.translate_a_screen: 6,
            self.remove_a_translation: 1 if self.model.translations else 0,
            self.rewrite_a_message: 3,
            self.replace_a_message: 1,
            self.choose_a_messages_screens: 3,
            self.replace_a_screen: 0.5,
            self.redirect_a_language: 2,
            self.replace_a_language: 0.5,
            self.fill_in_a_sheet: 1,
            self.review_a_sheet: 2 if self.sheets else 0,
            self.save_a_review: 2 if self.reviews else 0,
            self.list_a_term: 2,
            self.save_a_list: 2 if self.lists else 0,
        }
        random.choices(list(weights), list(weights.values()))[0]()


def pick(items):
    return random.choice(sorted(items))


def play(folder, product, rounds, changes_per_round):
    """Compares at the start, after each round, and after killing and restarting the server."""
    with serving(folder):
        desk = Desk(**product)
        check(desk.model)
        for _ in range(rounds):
            for _ in range(changes_per_round):
                desk.change_something()
            check(desk.model)
    with serving(folder):
        check(desk.model)


def play_lopsided(folder, messages, screens):
    """At these sizes, work that grows with their square runs into the server's limit on CPU."""
    with serving(folder):
        desk = Desk(messages, screens, languages=1, translations=0, spread=1)
        model, tag, name = desk.model, pick(desk.model.fallbacks), "m0"
        catalog = {
            screen: {name: model.originals[name] for name in names}
            for screen, names in model.screens.items()
        }
        assert call("importing/add_all", catalog=json.dumps(catalog)) == 0
        desk.save(tag, name, model.originals[name])
        call("briefs/get", tag=tag, message_id=desk.message_ids[name])
        call("previews/one", tag=tag, screen_id=desk.screen_ids["s0"])
        model.notes[name] = "This is on many screens, or on a long one."
        desk.update_message(name, note=model.notes[name])
        desk.translate_by_sheet(lambda original: f"{tag} for {original}")
        desk.list_replacements(tag, "for", "from")
        desk.save_a_list()
        desk.delete_messages(set(list(model.originals)[:10_000]))
        check(model)


if __name__ == "__main__":
    random.seed(int(os.environ.get("SEED", 1)))
    large = {"messages": 3000, "screens": 300, "languages": 20, "translations": 2000}
    small = {"messages": 12, "screens": 6, "languages": 4, "translations": 24}

    # In a small product, changes often meet, and the ranking across languages keeps shifting.
    play("small", {**small, "spread": 3}, rounds=470, changes_per_round=1)
    play("branching", {**large, "spread": 3}, rounds=1, changes_per_round=470)
    with serving("straight"):
        check(Desk(**large, spread=1).model)

    # A catalog with no screens of its own comes in as one long screen.
    play_lopsided("flat", messages=50_000, screens=1)
    play_lopsided("scattered", messages=12_000, screens=12_000)

    # So that a change to this script can't quietly stop trying these.
    for happening in ["outdated after a rewrite", "current after a rewrite", "was rewritten",
                      "would make a loop", "falls back on", "removed a language", "blank", "unknown",
                      "rewritten", "unchanged", "conflict", "invalid", "ready", "stale_review",
                      "skipped while current", "skipped while outdated", "replaced a term",
                      "stale_list"]:
        assert happenings[happening] > 0, f"This never happened: {happening}"

    for export, seconds in sorted(slowest.items()):
        print(f"{export} took up to {seconds:.2f} s")
