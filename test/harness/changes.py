"""Draws changes at random, and makes each on the server and in the model."""
import json
import random
from collections import Counter
from concurrent.futures import ThreadPoolExecutor

from .comparisons import check_download, check_replacements, check_review, pick
from .model import Model


class Desk:
    """A product of the given size, on a server that's running and in a model."""

    def __init__(self, server, messages, screens, languages, translations, spread, length=0):
        self.server, self.model = server, Model()
        self.happenings = Counter()  # the refusals, verdicts and outcomes that have come up
        self.sheets, self.reviews = [], []  # Each is a tag and its rows, and grows stale.
        self.lists = []  # Each is a tag, its terms and what's ready, and grows stale too.
        self.admin_id = self.call("people/list")[0]["id"]
        self.import_screens(messages, screens, length)
        for letter in "abcdefghijklmnopqrstuvwxyz"[:languages]:
            self.add_language(f"qa{letter}", spread)
        while len(self.model.translations) < translations:
            self.translate_a_screen()

    def call(self, export, refusal=None, **arguments):
        if refusal:
            self.happenings[refusal] += 1
        return self.server.call(export, refusal, **arguments)

    # ## Setting up

    def import_screens(self, message_count, screen_count, length):
        """Each screen has messages of its own, and shares a few of the first twenty."""
        names, model = [f"m{number}" for number in range(message_count)], self.model
        catalog = {}
        for number in range(screen_count):
            on_it = names[number::screen_count] + random.sample(names[:20], 3)
            catalog[f"s{number}"] = {name: f"en {name}".ljust(length, ".") for name in on_it}
        assert self.call("importing/add_all", catalog=json.dumps(catalog)) == message_count
        for screen, originals in catalog.items():
            model.set_screen(screen, originals)
        self.message_ids = {it["name"]: it["id"] for it in self.call("messages/list")}
        self.screen_ids = {it["name"]: it["id"] for it in self.call("screens/list")}

    def add_language(self, tag, spread):
        """It falls back on one of the latest `spread` languages, so 1 makes a straight chain."""
        fallback = random.choice(list(self.model.language_names)[-spread:])
        name = self.new_language_name(tag)
        self.call("languages/add", tag=tag, name=name, fallback=fallback)
        self.model.set_language(tag, name, fallback)
        now = self.settings(tag)
        change = {"was": {**now, "translator_ids": []}, "now": now}
        self.call("languages/update", tag=tag, change=change)

    def new_language_name(self, tag):
        """Ties go by name, so names mustn't be in the order of their tags."""
        return f"{random.choice('abcdefgh')}{tag}"

    def settings(self, tag):
        return {
            "name": self.model.language_names[tag],
            "fallback": self.model.fallbacks[tag],
            "translator_ids": [self.admin_id],
        }

    # ## Translations

    def save(self, tag, name, source):
        was = self.model.saved(tag, name)
        change, message_id = {"was": was, "now": f"{tag} for {source}"}, self.message_ids[name]
        refusal = "was rewritten" if self.model.is_rewritten(name, source) else None
        self.call("translations/save", refusal, tag=tag, message_id=message_id, source=source,
                  change=change)
        if not refusal:
            self.model.save(tag, name, change["now"], source)

    def translate_a_screen(self):
        """Translates all of it, or all but one message."""
        tag, screen = pick(self.model.fallbacks), pick(self.model.screens)
        names = self.model.screens[screen][random.randrange(2):]
        with ThreadPoolExecutor(8) as pool:
            list(pool.map(lambda name: self.save(tag, name, self.model.originals[name]), names))

    def remove_a_translation(self):
        tag, name = pick(self.model.translations)
        text = self.model.saved(tag, name)
        self.call("translations/remove", tag=tag, message_id=self.message_ids[name], text=text)
        self.model.remove_translation(tag, name)

    # ## Messages, screens and languages

    def pick_message(self):
        """The more screens that share a message, the likelier it is."""
        uses = [name for names in self.model.screens.values() for name in names]
        return random.choice(uses + list(self.model.originals))

    def update_message(self, name, **fields):
        message_id = self.message_ids[name]
        was = self.call("messages/get", id=message_id)
        self.call("messages/update", id=message_id, change={"was": was, "now": {**was, **fields}})

    def rewrite_a_message(self):
        """There are few wordings, so some rewrites undo others. A late save follows each one."""
        name = self.pick_message()
        before = self.model.originals[name]
        after = pick({f"en {name}", f"En {name}", f"en {name} ", f"en\n{name}"} - {before})
        typed = after.replace("\n", pick(["\n", "\r\n", "\r"]))
        self.update_message(name, original=typed)
        self.model.set_original(name, typed)
        for tag in self.model.fallbacks:
            self.happenings[f"{self.model.status(tag, name)} after a rewrite"] += 1
        self.save(pick(self.model.fallbacks), name, before)

    def delete_messages(self, doomed):
        seen = [it for it in self.call("messages/list") if it["name"] in doomed]
        self.call("messages/delete", seen=seen)
        self.model.delete_messages(doomed)

    def replace_a_message(self):
        """Deletes it, and adds one with the same name and words, which has to start afresh."""
        name, model = self.pick_message(), self.model
        original = model.originals[name]
        self.delete_messages({name})

        screens = random.sample(sorted(model.screens), random.randrange(4))
        details = {"name": name, "original": original, "screens": screens}
        self.message_ids[name] = self.call("messages/add", details=details)
        model.set_original(name, original)
        model.set_screens(name, screens)

    def choose_a_messages_screens(self):
        name, screens = self.pick_message(), random.sample(sorted(self.model.screens), 2)
        self.update_message(name, screens=screens)
        self.model.set_screens(name, screens)

    def replace_a_screen(self):
        """Deletes it, and adds an empty one."""
        screen = pick(self.model.screens)
        ids = [self.message_ids[name] for name in self.model.screens[screen]]
        self.call("screens/delete", id=self.screen_ids[screen], message_ids=ids)
        self.screen_ids[screen] = self.call("screens/add", name=screen)
        self.model.set_screen(screen, {})

    def redirect_a_language(self):
        """Renames it in the same call, so a refusal has to leave its name alone too."""
        tag, fallback = pick(self.model.fallbacks), pick(self.model.language_names)
        was, name = self.settings(tag), self.new_language_name(tag)
        refusal = "would make a loop" if self.model.would_loop(tag, fallback) else None
        change = {"was": was, "now": {**was, "name": name, "fallback": fallback}}
        self.call("languages/update", refusal, tag=tag, change=change)
        if not refusal:
            self.model.set_language(tag, name, fallback)

    def replace_a_language(self):
        """Removes it, and adds one with the same tag, which has to start afresh."""
        tag, model = pick(self.model.fallbacks), self.model
        refusal = "falls back on" if model.is_a_fallback(tag) else None
        count = model.translation_count(tag)
        self.call("languages/remove", refusal, tag=tag, translation_count=count)
        if not refusal:
            self.happenings["removed a language"] += 1
            model.remove_language(tag)
            self.add_language(tag, spread=3)

    # ## Spreadsheets

    def fill_in_a_sheet(self):
        tag = pick(self.model.fallbacks)
        rows = check_download(self.server, self.model, tag, pick(["to_do", "everything"]))[:12]
        for row in rows:
            texts = [row[tag], row["saved"], " ", "{x}", "x" * 2001, ' é, "a";\r\nb ', "Another",
                     "Send %s for %1$d"]
            row[tag] = random.choice(texts)
        rows.append({"name": "nowhere", "original": "Gone", tag: "Parti", "saved": ""})
        self.sheets.append((tag, rows))

    def review_a_sheet(self):
        tag, rows = random.choice(self.sheets[-4:])
        self.happenings.update(self.model.verdict(tag, row) for row in rows)
        self.reviews.append((tag, check_review(self.server, self.model, tag, rows)))

    def save_a_review(self):
        tag, (ready, served) = self.reviews.pop()
        refusal = "stale_review" if self.model.is_review_stale(tag, ready) else None
        self.call("sheet_uploads/save", refusal, tag=tag, rows=served)
        if not refusal:
            self.model.save_review(tag, ready)

    def translate_by_sheet(self, translate):
        tag = pick(self.model.fallbacks)
        rows = check_download(self.server, self.model, tag, "to_do")
        for row in rows:
            row[tag] = translate(row["original"])
        self.reviews.append((tag, check_review(self.server, self.model, tag, rows)))
        self.save_a_review()
        assert self.model.gaps(tag) == []

    # ## Find and replace

    def list_replacements(self, tag, find, replacement):
        terms = {"find": find, "replacement": replacement}
        self.lists.append((tag, terms, check_replacements(self.server, self.model, tag, terms)))

    def list_a_term(self):
        find = pick(["en", "En", " ", "m1", "for ", "Another", "oo", "é", "d"])
        replacement = pick({"", "en", "ooo", "é é", "{x}", "%@", "x" * 1990} - {find})
        tag = pick(self.model.fallbacks)
        self.list_replacements(tag, find, replacement)
        for name, _, _, outcome in self.model.replacements(tag, find, replacement):
            self.happenings[f"{outcome} while {self.model.status(tag, name)}"] += 1

    def save_a_list(self):
        """Returns how many translations it changed."""
        tag, terms, (ready, served) = self.lists.pop()
        refusal = "stale_list" if self.model.is_list_stale(tag, ready) else None
        self.call("replacing/save", refusal, tag=tag, terms=terms, ready=served)
        if refusal:
            return 0
        self.happenings["replaced a term"] += len(ready)
        self.model.save_list(tag, ready)
        return len(ready)

    # ## Any of them

    def change_something(self):
        weights = {
            self.translate_a_screen: 6,
            self.remove_a_translation: 1 if self.model.translations else 0,
            self.rewrite_a_message: 3,
            self.replace_a_message: 1,
            self.choose_a_messages_screens: 3,
            self.replace_a_screen: 0.5,
            self.redirect_a_language: 2,
            self.replace_a_language: 0.5,
            self.fill_in_a_sheet: 1,
            self.review_a_sheet: 2 if self.sheets else 0,
            self.save_a_review: 2 if self.reviews else 0,
            self.list_a_term: 2,
            self.save_a_list: 2 if self.lists else 0,
        }
        random.choices(list(weights), list(weights.values()))[0]()
