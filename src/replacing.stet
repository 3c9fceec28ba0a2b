// Finding and replacing a term throughout a language. The server keeps nothing until the save.
import calls
import fields
import unicode
import server/backend { Tx, User }
import ../share/placeholders
import ./access
import ./coverage
import ./fixed_parts
import ./state { Message, State, Translation, Wording }
import ./translations

pub data Terms { find: Text, replacement: Text }

// A translation as it was listed. The time shows if it has been saved again with the same words.
pub data Listed { message_id: Text, text: Text, saved_at: Moment }

pub type Outcome = ready | skipped(reason: Text)

// `would_read` is none if it's far too long.
pub data Found { name: Text, listed: Listed, would_read: Text?, outcome: Outcome }

pub Found is fields.Fields

export query list(user: User, db: State, tag: Text, terms: Terms) -> List<Found> {
  claim succeeds == may_replace(db, user.id, tag, terms)
  claim if succeeds {
    every id: Text {
      has_text(db, tag, terms, id) == any it in result { it.listed.message_id == id }
    }
  }

  claim if succeeds {
    every it in result { is_accurate(db, tag, terms, it) }
  }

  claim if succeeds { is_in_order(result) }
  claim if succeeds { result.all_distinct(it => it.listed.message_id) }

  access.check_translates(db, user.id, tag)
  check_terms(terms)
  var found = db.messages.all().keys().filter_map(id => look_at(db, tag, terms, id))
  found.sort_by(it => it.name[..])
  found
}

// `ready` are those that a list showed as ready. They come from the browser, and the desk may have
// changed since, so each is looked at again.
export mutation save(edit db: State, edit tx: Tx, tag: Text, terms: Terms, ready: List<Listed>) {
  claim succeeds
    == (may_replace(old db, old tx.user_id, tag, terms) and every it in ready {
      is_as_listed(old db, tag, it) and is_replaceable(old db, tag, terms, it)
    })

  // All of them are saved, under the presser's name and with the time of the press, or none is.
  claim if succeeds {
    every it in ready { is_saved(db, tag, terms, it, old tx.user_id, old tx.now) }
  }

  claim if fails { identical(db, old db) }

  // No other translation changes, and nor does anything else.
  claim changes_only_listed(old db, db, tag, terms, ready)
  claim identical(db, State { ..old db, translations: db.translations })

  // No fixed part is altered, in any translation.
  claim every key: (Text, Text) {
    if db.translations.row(key) is some(saved) and (old db).translations.row(key) is some(was) {
      fixed_parts.of(saved.text) == fixed_parts.of(was.text)
    }
  }

  // Nothing comes to count for an original that its translator never saw, or stops counting.
  claim every key: (Text, Text) {
    db.translations.row(key)?.source == (old db).translations.row(key)?.source
  }

  access.check_translates(db, tx.user_id, tag)
  check_terms(terms)
  if not ready.all(listed => is_still_ready(db, tag, terms, listed)) {
    fail calls.invalid("A translation has changed since it was listed, so nothing was saved.")
      .with_code("stale_list")
  }

  for listed in ready {
    key = (tag, listed.message_id)
    saved = db.translations.get(key) else panic("a ready translation exists")
    text = listed.text.replace(terms.find, terms.replacement)
    db.translations.put(key, Translation {
      text: Wording.of(text) else panic("a ready translation has wording"),
      source: saved.source,
      author_id: tx.user_id,
      saved_at: tx.now,
    })
  }
}

fn is_still_ready(db: State, tag: Str, terms: Terms, listed: Listed) -> Bool {
  found = look_at(db, tag, terms, listed.message_id) else return false
  found.listed == listed and found.outcome is :ready
}

fn check_terms(terms: Terms) {
  if terms.find.is_empty() { fail calls.invalid("Enter the text to find.", field: "find") }
  if terms.find == terms.replacement {
    fail calls.invalid("That's the same as the text to find.", field: "replacement")
  }
}

// What replacing would do to one message's translation, or none if it doesn't have the text.
fn look_at(db: State, tag: Str, terms: Terms, message_id: Str) -> Found? {
  claim (result is not none) == has_text(db, tag, terms, message_id)
  claim if result is some(it) {
    it.listed.message_id == message_id and is_accurate(db, tag, terms, it)
  }

  saved = try db.translations.get((tag, message_id))
  if not saved.text.contains(terms.find) { return none }
  message = try db.messages.get(message_id)
  would_read = replaced(saved.text, terms)
  Found {
    name: message.name,
    listed: Listed { message_id, text: saved.text, saved_at: saved.saved_at },
    outcome: judge(would_read, saved, message),
    would_read,
  }
}

fn judge(would_read: Text?, saved: Translation, message: Message) -> Outcome {
  text = would_read else return :skipped(translations.length_refusal)
  _ = translations.checked(text, message.original) catch refusal {
    return :skipped(refusal.message)
  }

  // Saved as if by hand, it would count for a rewrite that the list doesn't show.
  if not coverage.counts(saved, message) {
    return :skipped("The original has been rewritten. Open it, and read the new wording first.")
  }

  if fixed_parts.of(text) != fixed_parts.of(saved.text) {
    return :skipped("This would alter a placeholder. Open it, and make the change by hand.")
  }

  :ready
}

// A translation has up to 2,000 characters, of up to four bytes each.
const max_wording_bytes = 8_000

// This measures first, since a long replacement for a common letter would fill the memory.
fn replaced(text: Str, terms: Terms) -> Text? {
  claim match result {
    some(it) => it == text.replace(terms.find, terms.replacement)
    none => text.replace(terms.find, terms.replacement).size > 8_000
  }

  Terms { find, replacement } = terms
  occurrences = text.replace(find, "x").size - text.replace(find, "").size
  proof size_after_replacing(text, find, replacement)
  size = text.size + occurrences * (replacement.size - find.size)
  if size > max_wording_bytes { none } else { text.replace(find, replacement) }
}

// ## The rules, for claims

spec fn may_replace(db: State, user_id: Str, tag: Str, terms: Terms) -> Bool {
  db.languages.has(tag)
    and db.translates(user_id, tag)
    and terms.find != ""
    and terms.find != terms.replacement
}

spec fn has_text(db: State, tag: Str, terms: Terms, message_id: Str) -> Bool {
  db.messages.row(message_id) is not none
    and db.translations.row((tag, message_id)) is some(saved)
    and saved.text.contains(terms.find)
}

spec fn is_as_listed(db: State, tag: Str, listed: Listed) -> Bool {
  db.translations.row((tag, listed.message_id)) is some(saved)
    and saved.text == listed.text
    and saved.saved_at == listed.saved_at
}

// It has the text and is current, the workbench would accept the result, and no fixed part
// changes.
spec fn is_replaceable(db: State, tag: Str, terms: Terms, listed: Listed) -> Bool {
  message = db.messages.row(listed.message_id) else return false
  text = listed.text.replace(terms.find, terms.replacement)
  listed.text.contains(terms.find)
    and db.translations.row((tag, listed.message_id))?.source == message.original
    and text.size <= Size.max_items()
    and Wording.of(text) is not none
    and not unicode.trim(text).is_empty()
    and placeholders.mismatch(message.original, text) is none
    and fixed_parts.of(text) == fixed_parts.of(listed.text)
}

spec fn is_accurate(db: State, tag: Str, terms: Terms, found: Found) -> Bool {
  text = found.listed.text.replace(terms.find, terms.replacement)
  db.messages.row(found.listed.message_id)?.name == found.name
    and is_as_listed(db, tag, found.listed)
    and (found.would_read == text or (found.would_read is none and text.size > 8_000))
    and (found.outcome is :ready) == is_replaceable(db, tag, terms, found.listed)
}

spec fn is_in_order(list: [Found]) -> Bool {
  every later in 0..list.size {
    every earlier in 0..later { list[earlier].name <= list[later].name }
  }
}

spec fn is_saved(db: State, tag: Str, terms: Terms, listed: Listed, by: Str, at: Moment) -> Bool {
  db.translations.row((tag, listed.message_id)) is some(saved)
    and saved.text == listed.text.replace(terms.find, terms.replacement)
    and saved.author_id == by
    and saved.saved_at == at
}

spec fn changes_only_listed(
  was: State,
  db: State,
  tag: Str,
  terms: Terms,
  ready: [Listed],
) -> Bool {
  every key: (Text, Text) {
    identical(db.translations.row(key), was.translations.row(key))
      or (key.0 == tag
        and has_text(was, tag, terms, key.1)
        and any it in ready { it.message_id == key.1 })
  }
}

proof fn size_after_replacing(text: [u8], part: [u8], by: [u8]) {
  decreases text.size

  spec occurrences = text.replace(part, "x").size - text.replace(part, "").size
  claim text.replace(part, by).size == text.size + occurrences * (by.size - part.size)

  if part.size > 0 and text.find_bytes(part) is some(at) {
    size_after_replacing(text[at + part.size..], part, by)
  }
}
