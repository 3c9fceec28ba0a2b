"""What the desk should hold and answer, written plainly from SPEC.md, README.md and NOTES.md.

It knows nothing of the server, and calls messages and screens by their names. The original is
English. No original here has a placeholder, so any brace in a translation is an invented one, and
the only fixed parts are formats such as %s.
"""
import re
from collections import Counter


class Model:
    def __init__(self):
        self.fallbacks = {}  # by tag, for every language but English
        self.language_names = {"en": "English"}
        self.originals = {}  # by the message's name, oldest first
        self.notes = {}  # by the message's name
        self.screens = {}  # the names of each one's messages
        self.translations = {}  # (tag, name) gives (text, the original that it was made from)
        self.save_counts = Counter()  # by (tag, name), and never reset

    # ## Languages

    def chain(self, tag):
        return [tag] if tag == "en" else [tag] + self.chain(self.fallbacks[tag])

    def translated_tags(self):
        return sorted(self.fallbacks, key=self.language_names.get)

    def would_loop(self, tag, fallback):
        return tag in self.chain(fallback)

    def is_a_fallback(self, tag):
        return tag in self.fallbacks.values()

    def translation_count(self, tag):
        return sum(of == tag for of, _ in self.translations)

    def set_language(self, tag, name, fallback):
        self.language_names[tag], self.fallbacks[tag] = name, fallback

    def remove_language(self, tag):
        del self.fallbacks[tag], self.language_names[tag]
        self.translations = {key: it for key, it in self.translations.items() if key[0] != tag}

    # ## Messages and screens

    def set_screen(self, screen, originals):
        self.screens[screen] = list(originals)
        self.originals.update(originals)

    def set_original(self, name, original):
        """This adds a message or rewrites one, and touches no translation."""
        self.originals[name] = with_lf(original)

    def set_screens(self, name, chosen):
        for screen, names in self.screens.items():
            if screen in chosen and name not in names:
                names.append(name)
            elif screen not in chosen and name in names:
                names.remove(name)

    def delete_messages(self, doomed):
        self.originals = {name: it for name, it in self.originals.items() if name not in doomed}
        self.translations = {
            key: it for key, it in self.translations.items() if key[1] not in doomed
        }
        for names in self.screens.values():
            names[:] = [name for name in names if name not in doomed]

    # ## Translations

    def is_rewritten(self, name, source):
        return with_lf(source) != self.originals[name]

    def save(self, tag, name, text, source):
        self.translations[tag, name] = (with_lf(text), with_lf(source))
        self.save_counts[tag, name] += 1

    def remove_translation(self, tag, name):
        del self.translations[tag, name]

    def saved(self, tag, name):
        return self.translations.get((tag, name), ("", ""))[0]

    def status(self, tag, name):
        if tag == "en":
            return "current"
        if (tag, name) not in self.translations:
            return "missing"
        return "current" if self.translations[tag, name][1] == self.originals[name] else "outdated"

    def wording(self, tag, name):
        return self.originals[name] if tag == "en" else self.translations[tag, name][0]

    def lacking(self, tag, names):
        return [name for name in names if self.status(tag, name) != "current"]

    # ## Previews and rankings

    def shown_in(self, tag, names):
        return next(along for along in self.chain(tag) if not self.lacking(along, names))

    def previews(self, tag):
        """Each is (screen, the tag that it's shown in, its lines)."""
        for screen, names in sorted(self.screens.items()):
            shown = self.shown_in(tag, names)
            yield screen, shown, [self.wording(shown, name) for name in names]

    def gaps(self, tag):
        """Each is (holds back, completes, tag, name, status), with the oldest message first."""
        lacks = [self.lacking(tag, names) for names in self.screens.values()]
        held_back = Counter(name for names in lacks for name in names)
        completed = Counter(names[0] for names in lacks if len(names) == 1)
        return [
            (held_back[name], completed[name], tag, name, self.status(tag, name))
            for name in self.lacking(tag, self.originals)
        ]

    def queue(self, tag):
        return ranked(self.gaps(tag))

    def done(self, tag):
        names = [name for name in sorted(self.originals) if self.status(tag, name) == "current"]
        return [(name, self.wording(tag, name)) for name in names]

    def top_eight(self):
        holdups = [gap for tag in self.translated_tags() for gap in self.gaps(tag) if gap[0] > 0]
        return ranked(holdups)[:8]

    # ## Totals

    def counted_screens(self):
        return [(screen, names) for screen, names in sorted(self.screens.items()) if names]

    def progress(self, tag):
        statuses = Counter(self.status(tag, name) for name in self.originals)
        whole = [names for _, names in self.counted_screens() if not self.lacking(tag, names)]
        return {
            "language": {"tag": tag, "name": self.language_names[tag]},
            "whole_screens": len(whole),
            "missing": statuses["missing"],
            "outdated": statuses["outdated"],
        }

    def cell(self, tag, names):
        shown = self.shown_in(tag, names)
        return {
            "tag": tag,
            "shown_in": self.language_names[shown],
            "is_original": shown == "en",
            "lacks": len(self.lacking(tag, names)),
        }

    def message_tallies(self):
        """Each is (name, original, current, outdated, missing), which count languages."""
        for name, original in sorted(self.originals.items()):
            counts = Counter(self.status(tag, name) for tag in self.fallbacks)
            yield name, original, counts["current"], counts["outdated"], counts["missing"]

    # ## Spreadsheets

    def download(self, tag, scope):
        """No wording here needs a ' before it."""
        names = [gap[3] for gap in self.queue(tag)]
        if scope == "everything":
            names += [name for name, _ in self.done(tag)]
        screens = {name: [] for name in self.originals}
        for screen, on_it in sorted(self.screens.items()):
            for name in on_it:
                screens[name].append(screen)
        for name in names:
            saved = self.saved(tag, name)
            current = saved if self.status(tag, name) == "current" else ""
            yield {"name": name, "original": self.originals[name], tag: current, "saved": saved,
                   "note": self.notes.get(name, ""), "screens": ", ".join(screens[name])}

    def verdict(self, tag, row):
        row = {column: with_lf(cell) for column, cell in row.items()}
        name, text = row["name"], row[tag]
        if not text.strip():
            return "blank"
        if name not in self.originals:
            return "unknown"
        if self.is_rewritten(name, row["original"]):
            return "rewritten"
        if text == self.saved(tag, name) and self.status(tag, name) == "current":
            return "unchanged"
        if row["saved"] != self.saved(tag, name):
            return "conflict"
        return "ready" if is_valid(text) else "invalid"

    def screens_completed_by(self, tag, ready_names):
        lacks = [set(self.lacking(tag, names)) for names in self.screens.values()]
        return sum(1 for names in lacks if names and names <= ready_names)

    def is_review_stale(self, tag, ready_rows):
        return any(self.verdict(tag, row) != "ready" for row in ready_rows)

    def save_review(self, tag, ready_rows):
        for row in ready_rows:
            self.save(tag, row["name"], row[tag], row["original"])

    # ## Find and replace

    def replacements(self, tag, find, replacement):
        """Each is (name, as it reads, as it would read, outcome)."""
        for name in sorted(self.originals):
            if find in (text := self.saved(tag, name)):
                after = text.replace(find, replacement)
                is_allowed = is_valid(after) and formats(after) == formats(text)
                is_ready = is_allowed and self.status(tag, name) == "current"
                shown = after if len(after.encode()) <= 8000 else None
                yield name, text, shown, "ready" if is_ready else "skipped"

    def is_list_stale(self, tag, ready):
        """Each of `ready` is (name, as it would read, its save count when it was listed)."""
        return any(
            self.save_counts[tag, name] != save_count
            or name not in self.originals
            or self.status(tag, name) != "current"
            for name, _, save_count in ready
        )

    def save_list(self, tag, ready):
        for name, after, _ in ready:
            self.save(tag, name, after, self.originals[name])


def with_lf(text):
    return re.sub(r"\r\n?", "\n", text)


def is_valid(translation):
    return bool(translation.strip()) and len(translation) <= 2000 and "{" not in translation


def formats(text):
    return re.findall(r"%(?:\d+\$)?[sdf@]", text)


def ranked(gaps):
    """A tie on both numbers keeps the order that the gaps came in."""
    return sorted(gaps, key=lambda gap: (-gap[0], -gap[1]))
