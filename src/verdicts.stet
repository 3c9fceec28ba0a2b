// What an uploaded row would do. A review and a save both go by this file.
import unicode
import ../share/placeholders
import ./coverage { says }
import ./sheet_format { Row }
import ./state { State, Wording }
import ./translations

// A row gets the first of these that fits.
pub type Verdict =
  | blank
  | unknown
  | rewritten(original: Text)
  | unchanged
  | conflict(held: Text)
  | invalid(reason: Text)
  | ready

pub fn judge(db: State, tag: Str, row: Row) -> Verdict {
  claim is_first_fit(db, tag, row, result)

  if unicode.trim(row.translation).is_empty() { return :blank }
  (id, message) = db.messages.find(it => it.name, row.name) else return :unknown
  if row.original != message.original { return :rewritten(message.original) }
  if coverage.wording(db, tag, id) == row.translation { return :unchanged }
  held = translations.saved_text(db, tag, id)
  if row.saved != held { return :conflict(held) }
  _ = translations.checked(row.translation, row.original) catch refusal {
    return :invalid(refusal.message)
  }

  :ready
}

pub fn message_id(db: State, name: Text) -> Text? {
  claim if result is some(id) { db.messages.row(id)?.name == name }
  claim if result is none {
    every id: Text { db.messages.row(id)?.name != name }
  }

  (id, _) = try db.messages.find(it => it.name, name)
  id
}

// ## The rule, for claims

pub spec fn is_first_fit(db: State, tag: Str, row: Row, verdict: Verdict) -> Bool {
  if unicode.trim(row.translation).is_empty() { return verdict is :blank }
  id = message_id(db, row.name) else return verdict is :unknown
  original = db.messages.row(id)?.original
  if original != row.original { return verdict is :rewritten(shown) and original == shown }
  if says(db, tag, id, row.translation) { return verdict is :unchanged }
  held = db.translations.row((tag, id))?.text else ""
  if row.saved != held { return verdict is :conflict(shown) and shown == held }
  is_valid = Wording.of(row.translation) is not none
    and placeholders.mismatch(row.original, row.translation) is none
  if is_valid { verdict is :ready } else { verdict is :invalid(_) }
}
