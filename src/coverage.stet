// Which translations count. The previews, the rankings and the totals all go by this file.
import ./state { Message, State, Translation }

pub type Status = missing | outdated | current

// What a message says in this language today, or none if the language doesn't cover it.
pub fn wording(db: State, tag: Str, message_id: Str) -> Text? {
  claim (result is not none) == is_covered(db, tag, message_id)
  claim if result is some(text) { says(db, tag, message_id, text) }

  if tag == db.languages.original { return (try db.messages.get(message_id)).original }

  // The translation comes first, so that a missing one doesn't cost a copy of the message.
  translation = try db.translations.get((tag, message_id))
  message = try db.messages.get(message_id)
  if counts(translation, message) { translation.text } else { none }
}

pub fn counts(translation: Translation, message: Message) -> Bool {
  translation.source == message.original
}

pub fn status(db: State, tag: Str, message_id: Str) -> Status {
  claim (result is :current) == is_covered(db, tag, message_id)
  claim result is :current
    or (result is :missing) == (db.translations.row((tag, message_id)) is none)

  if wording(db, tag, message_id) is not none { return :current }
  if db.translations.has((tag, message_id)) { :outdated } else { :missing }
}

pub fn lacking(db: State, tag: Str, message_ids: [Text]) -> List<Text> {
  claim result == message_ids.filter(id => not is_covered(db, tag, id))

  message_ids.filter(id => status(db, tag, id) is not :current)
}

// ## The rule, for claims

// Whether `text` is the message's original, or was translated from the original as it reads now.
pub spec fn says(db: State, tag: Str, message_id: Str, text: Str) -> Bool {
  message = db.messages.row(message_id) else return false
  if tag == db.languages.original { return text == message.original }
  db.translations.row((tag, message_id)) is some(saved)
    and saved.text == text
    and saved.source == message.original
}

pub spec fn is_covered(db: State, tag: Str, message_id: Str) -> Bool {
  message = db.messages.row(message_id) else return false
  tag == db.languages.original or db.translations.row((tag, message_id))?.source == message.original
}
