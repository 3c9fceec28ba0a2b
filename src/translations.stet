// What translators save.
import calls { Edit, Seen }
import unicode
import server/backend { Tx, User }
import ../share/placeholders
import ./access
import ./account
import ./coverage { Status }
import ./languages { Named }
import ./state { State, Translation, Wording }

pub data Saved { text: Text, source: Text, author: Text, at: Moment }

// Where one message stands in one language.
pub data Entry { language: Named, status: Status, saved: Saved? }

export query of_message(_: User, db: State, message_id: Text) -> List<Entry> {
  languages.translated(db).map(language => entry(db, language, message_id))
}

pub fn entry(db: State, language: Named, message_id: Str) -> Entry {
  saved = db.translations.get((language.tag, message_id)).map(it => Saved {
    text: it.text,
    source: it.source,
    author: account.name_of(db, it.author_id),
    at: it.saved_at,
  })

  Entry { language, status: coverage.status(db, language.tag, message_id), saved }
}

// `source` is the original as the translator saw it, and `change` starts from "" if there was no
// translation. Saving an outdated one unchanged confirms it for the new original.
export mutation save(
  edit db: State,
  edit tx: Tx,
  tag: Text,
  message_id: Text,
  source: Text,
  change: Edit<Text>,
) -> Text {
  // What's saved is tied to the wording that the translator saw.
  claim if succeeds {
    db.translations.row((tag, message_id)) is some(saved)
      and saved.text == result
      and saved.source == source
  }

  // A save from before a rewrite is refused, so it can't replace a newer translation either.
  claim if (old db).messages.row(message_id)?.original != source { fails }

  access.check_translates(db, tx.user_id, tag)
  if access.message(db, message_id).original != source {
    fail calls.invalid(
      "The original was rewritten, so this wasn't saved. Read the new wording first."
    )
  }

  text = checked(change.over(saved_text(db, tag, message_id)), source)
  db.translations.put((tag, message_id), Translation {
    text,
    source,
    author_id: tx.user_id,
    saved_at: tx.now,
  })

  text
}

export mutation remove(edit db: State, edit tx: Tx, tag: Text, message_id: Text, text: Seen<Text>) {
  access.check_translates(db, tx.user_id, tag)
  text.check_unchanged(saved_text(db, tag, message_id))
  db.translations.remove((tag, message_id))
}

fn checked(typed: Str, source: Str) -> Wording {
  if Wording.of(typed) is some(text) and not unicode.trim(text).is_empty() {
    if placeholders.mismatch(source, text) is some(problem) { fail calls.invalid(problem) }
    return text
  }

  fail calls.invalid("Enter a translation of up to 2,000 characters.")
}

fn saved_text(db: State, tag: Str, message_id: Str) -> Text {
  saved = db.translations.get((tag, message_id)) else return ""
  saved.text
}
