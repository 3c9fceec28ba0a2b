// The product's messages, which developers enter in the original language.
import calls { Edit, Seen }
import fields
import server/backend { Staff, Tx, User }
import ../share/line_breaks { with_lf }
import ./access
import ./coverage { Status }
import ./languages { Named }
import ./screens
import ./state { Kind, Message, MessageName, Note, ScreenName, State }

// A Wording, with line breaks of any kind.
pub type Entered = Text
  where not it.is_blank() and with_lf(it).char_count() <= 2_000,
    "Enter wording of up to 2,000 characters."

// What a developer enters about a message.
pub data Details {
  name: MessageName,
  original: Entered,
  kind: Kind = :text,
  note: Note = "",
  screens: List<ScreenName> = [],
}

// The counts are of languages. `standing` is the status that most needs attention among them.
pub data Listed {
  key id: Text,
  name: Text,
  original: Text,
  screens: Text,
  current: Int,
  outdated: Int,
  missing: Int,
  standing: Status,
}

pub Listed is fields.Fields

export query list(_: User, db: State) -> List<Listed> {
  targets = languages.translated(db)
  db.messages.all_by(it => it.name).map(row => listed(db, row.key(), row.value(), targets))
}

fn listed(db: State, id: Str, message: Message, targets: [Named]) -> Listed {
  statuses = targets.map(language => coverage.status(db, language.tag, id))
  outdated = statuses.count(it => it is :outdated)
  missing = statuses.count(it => it is :missing)
  Listed {
    id,
    name: message.name,
    original: message.original,
    screens: screens.showing(db, id).map(link => link.name).join(", "),
    current: statuses.count(it => it is :current),
    outdated,
    missing,
    standing: if outdated > 0 { :outdated } else if missing > 0 { :missing } else { :current },
  }
}

export query get(_: User, db: State, id: Text) -> Details { details_of(db, id) }

export mutation add(_: Staff, edit db: State, edit tx: Tx, details: Details) -> Text {
  insert(edit db, edit tx, details)
}

export mutation update(
  _: Staff,
  edit db: State,
  edit tx: Tx,
  id: Text,
  change: Edit<Details>,
) -> Details {
  claim if succeeds {
    db.messages.row(id)?.original == with_lf(change.over(details_of(old db, id)).original)
  }

  // A rewrite can't carry a translation over to the new wording, even if its translator makes it.
  claim identical(db.translations, (old db).translations)

  details = change.over(details_of(db, id))
  save(edit db, edit tx, id, details)
  details_of(db, id)
}

// Their translations go too, so this is refused if any has been added since the developer looked.
export mutation delete(_: Staff, edit db: State, seen: Seen<List<Listed>>) {
  // State.rules would let any other message go too, and take its translations with it.
  claim every id: Text {
    seen.value.any(it => it.id == id) or identical(db.messages.row(id), (old db).messages.row(id))
  }

  claim every key: (Text, Text) {
    seen.value.any(it => it.id == key.1)
      or identical(db.translations.row(key), (old db).translations.row(key))
  }

  targets = languages.translated(db)
  seen.check_unchanged(seen.value.map(it => listed(db, it.id, access.message(db, it.id), targets)))
  screens.drop_everywhere(edit db, seen.value.map(it => it.id))
  spec before = db.translations
  for message in seen.value {
    invariant if (old db).is_valid() { db.is_valid() }

    // State.rules needs to know that the only translations to change went with their messages.
    invariant every key: (Text, Text) {
      identical(db.translations.row(key), before.row(key))
        or (db.translations.row(key) is none and db.messages.row(key.1) is none)
    }

    db.messages.remove(message.id)
    for language in targets { db.translations.remove((language.tag, message.id)) }
  }
}

fn details_of(db: State, id: Str) -> Details {
  Message { name, original, kind, note } = access.message(db, id)
  Details { name, original, kind, note, screens: screens.showing(db, id).map(link => link.name) }
}

pub fn insert(edit db: State, edit tx: Tx, details: Details) -> Text {
  id = tx.new_id()
  if db.messages.has(id) { panic("a new id is unused") }
  save(edit db, edit tx, id, details)
  id
}

fn save(edit db: State, edit tx: Tx, id: Str, details: Details) {
  claim if (old db).is_valid() { db.is_valid() }

  Details { name, original, kind, note, .. } = details
  if db.messages.find(it => it.name, name) is some((other, _)) and other != id {
    fail calls.invalid("There's already a message called {name}.", field: "name")
  }

  db.messages.put(id, Message { name, original: with_lf(original), kind, note })
  screens.set_showing(edit db, edit tx, id, details.screens)
}
