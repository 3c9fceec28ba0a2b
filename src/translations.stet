// What translators save.
import calls { Edit, Seen }
import unicode
import server/backend { Tx, User }
import ../share/line_breaks { with_lf }
import ../share/placeholders
import ./access
import ./account
import ./coverage { Status, is_covered }
import ./languages { Named }
import ./state { State, Translation, Wording }

pub data Saved { text: Text, source: Text, author: Text, at: Moment }

// Where one message stands in one language.
pub data Entry { language: Named, status: Status, saved: Saved? }

export query of_message(_: User, db: State, message_id: Text) -> List<Entry> {
  languages.translated(db).map(language => entry(db, language, message_id))
}

pub fn entry(db: State, language: Named, message_id: Str) -> Entry {
  saved = db.translations.get((language.tag, message_id)).map(it => Saved {
    text: it.text,
    source: it.source,
    author: account.name_of(db, it.author_id),
    at: it.saved_at,
  })

  Entry { language, status: coverage.status(db, language.tag, message_id), saved }
}

// `source` is the original as the translator saw it, and `change` starts from "" if there was no
// translation. Saving an outdated one unchanged confirms it for the new original.
export mutation save(
  edit db: State,
  edit tx: Tx,
  tag: Text,
  message_id: Text,
  source: Text,
  change: Edit<Text>,
) -> Text {
  claim succeeds == is_good_save(old db, old tx.user_id, tag, message_id, source, change)

  // What was typed is saved, and is tied to the wording that the translator saw.
  claim if succeeds {
    result == with_lf(change.over(saved_text(old db, tag, message_id)))
  }

  claim if succeeds {
    db.translations.row((tag, message_id)) is some(saved)
      and saved.text == result
      and saved.source == with_lf(source)
  }

  // It counts at once, and nobody's other work is touched.
  claim if succeeds { is_covered(db, tag, message_id) }
  claim changes_only_translation(old db, db, tag, message_id)

  // A save from before a rewrite is refused, so it can't replace a newer translation either.
  claim if (old db).messages.row(message_id)?.original != with_lf(source) { fails }

  access.check_translates(db, tx.user_id, tag)
  original = access.message(db, message_id).original
  if original != with_lf(source) {
    fail calls.invalid(
      "The original was rewritten, so this wasn't saved. Read the new wording first."
    )
  }

  text = checked(with_lf(change.over(saved_text(db, tag, message_id))), original)
  db.translations.put((tag, message_id), Translation {
    text,
    source: original,
    author_id: tx.user_id,
    saved_at: tx.now,
  })

  text
}

export mutation remove(edit db: State, edit tx: Tx, tag: Text, message_id: Text, text: Seen<Text>) {
  claim succeeds
    == ((old db).languages.has(tag)
      and (old db).translates(old tx.user_id, tag)
      and text.value == saved_text(old db, tag, message_id))
  claim if succeeds { db.translations.row((tag, message_id)) is none }
  claim changes_only_translation(old db, db, tag, message_id)

  access.check_translates(db, tx.user_id, tag)
  text.check_unchanged(saved_text(db, tag, message_id))
  db.translations.remove((tag, message_id))
}

pub const length_refusal = "Enter a translation of up to 2,000 characters."

pub fn checked(typed: Str, source: Str) -> Wording {
  if Wording.of(typed) is some(text) and not unicode.trim(text).is_empty() {
    if placeholders.mismatch(source, text) is some(problem) { fail calls.invalid(problem) }
    return text
  }

  fail calls.invalid(length_refusal)
}

pub fn saved_text(db: State, tag: Str, message_id: Str) -> Text {
  claim result == (db.translations.row((tag, message_id))?.text else "")

  saved = db.translations.get((tag, message_id)) else return ""
  saved.text
}

// ## The rules, for claims

// `over` gives what was typed, unless someone else has saved since the translator looked.
spec fn is_good_save(
  db: State,
  user_id: Str,
  tag: Str,
  message_id: Str,
  source: Str,
  change: Edit<Text>,
) -> Bool {
  db.languages.has(tag)
    and db.translates(user_id, tag)
    and db.messages.row(message_id)?.original == with_lf(source)
    and change.over(saved_text(db, tag, message_id)) returns typed
    and Wording.of(with_lf(typed)) is not none
    and not unicode.trim(with_lf(typed)).is_empty()
    and placeholders.mismatch(with_lf(source), with_lf(typed)) is none
}

spec fn changes_only_translation(was: State, db: State, tag: Text, message_id: Text) -> Bool {
  db.translations.differs_only_at(was.translations, (tag, message_id))
    and identical(db, State { ..was, translations: db.translations })
}
