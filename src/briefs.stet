// All that a translator is shown about the message that they're working on.
import server/backend { User }
import ./access
import ./coverage
import ./languages { Named }
import ./previews { Preview }
import ./screens
import ./state { Message, State }
import ./translations { Entry }

// The message in a language further along the chain, which is often a good start.
pub data Hint { language: Named, text: Text }

pub data Brief {
  key message_id: Text,
  name: Text,
  original: Text,
  original_tag: Text,
  note: Text,
  entry: Entry,
  hint: Hint?,
  contexts: List<Preview>,  // These are in the original, which every translator reads.
  may_translate: Bool,
}

export query get(user: User, db: State, tag: Text, message_id: Text) -> Brief {
  language = languages.named(db, tag)
  Message { name, original, note, .. } = access.message(db, message_id)
  original_tag = db.languages.original
  Brief {
    message_id,
    name,
    original,
    original_tag,
    note,
    entry: translations.entry(db, language, message_id),
    hint: nearest_hint(db, tag, message_id),
    contexts: screens.showing(db, message_id).map(it => previews.preview(db, it.id, original_tag)),
    may_translate: db.translates(user.id, tag),
  }
}

fn nearest_hint(db: State, tag: Str, message_id: Str) -> Hint? {
  nearest = previews.shown_in(db, try db.languages.fallback(tag), [message_id])
  if nearest == db.languages.original { return none }
  Hint {
    language: languages.named(db, nearest),
    text: try coverage.wording(db, nearest, message_id),
  }
}
