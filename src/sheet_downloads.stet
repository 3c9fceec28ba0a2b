// A language as a spreadsheet, for translating offline.
import calls
import server/backend { User }
import ./access
import ./backlog
import ./coverage
import ./screens
import ./sheet_format { Line, Row }
import ./state { State }
import ./translations
import ./verdicts

pub type Scope = to_do | everything

export query get(_: User, db: State, tag: Text, scope: Scope) -> Text {
  name = access.language(db, tag).name
  if tag == db.languages.original { fail calls.invalid("{name} is the original.") }

  var message_ids = backlog.ranked(db, tag).map(gap => gap.message_id)
  if scope is :everything {
    message_ids.append(backlog.done(db, tag).map(it => it.message_id))
  }

  sheet_format.write(tag, message_ids.map(id => line(db, tag, id)))
}

fn line(db: State, tag: Str, message_id: Str) -> Line {
  // Uploading it untouched changes nothing.
  claim if succeeds {
    verdicts.judge(db, tag, untouched(result)) is :blank | :unchanged
  }

  message = access.message(db, message_id)
  Line {
    name: message.name,
    original: message.original,
    translation: coverage.wording(db, tag, message_id) else "",
    saved: translations.saved_text(db, tag, message_id),
    note: message.note,
    screens: screens.showing(db, message_id).map(link => link.name),
  }
}

spec fn untouched(it: Line) -> Row {
  Row {
    number: 2,
    name: it.name,
    original: it.original,
    translation: it.translation,
    saved: it.saved,
  }
}
