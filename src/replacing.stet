// Finding and replacing a term throughout a language. The server keeps nothing until the save.
import calls
import fields
import server/backend { Tx, User }
import ./access
import ./coverage { Status }
import ./state { State, Translation, Wording }
import ./translations

pub data Terms { find: Text, replacement: Text }

// A translation as it was listed. The time shows if it has been saved again with the same words.
pub data Listed { message_id: Text, text: Text, saved_at: Moment }

pub type Outcome = ready | skipped(reason: Text)

// `would_read` is none if it's far too long.
pub data Found { name: Text, listed: Listed, would_read: Text?, outcome: Outcome }

pub Found is fields.Fields

export query list(user: User, db: State, tag: Text, terms: Terms) -> List<Found> {
  access.check_translates(db, user.id, tag)
  check_terms(terms)
  db.messages.all_by(it => it.name).keys().filter_map(id => look_at(db, tag, terms, id))
}

// `ready` are those that a list showed as ready. They come from the browser, and the desk may have
// changed since, so each is looked at again.
export mutation save(edit db: State, edit tx: Tx, tag: Text, terms: Terms, ready: List<Listed>) {
  access.check_translates(db, tx.user_id, tag)
  check_terms(terms)
  if not ready.all(listed => is_still_ready(db, tag, terms, listed)) {
    fail calls.invalid("A translation has changed since it was listed, so nothing was saved.")
      .with_code("stale_list")
  }

  for listed in ready {
    key = (tag, listed.message_id)
    saved = db.translations.get(key) else panic("a ready translation exists")
    text = listed.text.replace(terms.find, terms.replacement)
    db.translations.put(key, Translation {
      text: Wording.of(text) else panic("a ready translation has wording"),
      source: saved.source,
      author_id: tx.user_id,
      saved_at: tx.now,
    })
  }
}

fn is_still_ready(db: State, tag: Str, terms: Terms, listed: Listed) -> Bool {
  found = look_at(db, tag, terms, listed.message_id) else return false
  found.listed == listed and found.outcome is :ready
}

fn check_terms(terms: Terms) {
  if terms.find.is_empty() { fail calls.invalid("Enter the text to find.", field: "find") }
  if terms.find == terms.replacement {
    fail calls.invalid("That's the same as the text to find.", field: "replacement")
  }
}

// What replacing would do to one message's translation, or none if it doesn't have the text.
fn look_at(db: State, tag: Str, terms: Terms, message_id: Str) -> Found? {
  saved = try db.translations.get((tag, message_id))
  if not saved.text.contains(terms.find) { return none }
  message = try db.messages.get(message_id)
  would_read = replaced(saved.text, terms)
  Found {
    name: message.name,
    listed: Listed { message_id, text: saved.text, saved_at: saved.saved_at },
    outcome: judge(would_read, message.original, coverage.status(db, tag, message_id)),
    would_read,
  }
}

fn judge(would_read: Text?, original: Str, status: Status) -> Outcome {
  text = would_read else return :skipped(translations.length_refusal)
  _ = translations.checked(text, original) catch refusal { return :skipped(refusal.message) }

  // Saving it would make it count for a rewrite that the list doesn't show.
  if status is :outdated {
    return :skipped("The original has been rewritten. Open it, and read the new wording first.")
  }

  :ready
}

// A translation has up to 2,000 characters, of up to four bytes each.
const max_wording_bytes = 8_000

// This measures first, since a long replacement for a common letter would fill the memory.
fn replaced(text: Str, terms: Terms) -> Text? {
  Terms { find, replacement } = terms
  occurrences = text.replace(find, "x").size - text.replace(find, "").size
  size = text.size + occurrences * (replacement.size - find.size)
  if size > max_wording_bytes { none } else { text.replace(find, replacement) }
}
