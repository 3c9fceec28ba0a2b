// Entering many messages at once, as when a product first comes to the desk.
import calls
import json
import server/backend { Staff, Tx }
import ../share/line_breaks { with_lf }
import ./messages { Details }
import ./screens
import ./state { MessageName, ScreenName, State, Wording }

// `catalog` is JSON, with each screen's messages under its name. Returns how many were new.
export mutation add_all(_: Staff, edit db: State, edit tx: Tx, catalog: Text) -> Int {
  // It outdates nothing.
  claim identical(db.translations, (old db).translations)
  claim keeps_messages(old db, db)

  by_screen = json.decode<Map<Text, Map<Text, Text>>>(catalog) catch problem {
    fail calls.invalid("That isn't JSON in the shape of the example ({problem}).")
  }

  count_before = db.messages.size()
  for screen, wordings in by_screen {
    invariant if (old db).is_valid() { db.is_valid() }
    invariant keeps_messages(old db, db)

    screen_name =
      ScreenName.of(screen) else fail calls.invalid("Name each screen in up to 80 characters.")
    screen_id = screens.find_or_add(edit db, edit tx, screen_name)
    var message_ids = List<Text>()
    for name, original in wordings {
      invariant if (old db).is_valid() { db.is_valid() }
      invariant keeps_messages(old db, db)
      invariant db.has_messages(message_ids)

      message_ids.push(find_or_add(edit db, edit tx, checked(name, original)))
    }

    screens.append_messages(edit db, screen_id, message_ids)
  }

  db.messages.size() - count_before
}

fn checked(name: Str, original: Str) -> Details {
  Details {
    name: MessageName.of(name)
      else fail calls.invalid("“{name}” isn't a name such as checkout.pay."),
    original: Wording.of(with_lf(original))
      else fail calls.invalid("{name} needs wording of up to 2,000 characters."),
  }
}

// An import never rewrites, since an old file would then outdate translations without a warning.
fn find_or_add(edit db: State, edit tx: Tx, details: Details) -> Text {
  (id, saved) = db.messages.find(it => it.name, details.name)
    else return messages.insert(edit db, edit tx, details)
  if saved.original != details.original {
    fail calls.invalid("{details.name} already reads “{saved.original}”, so nothing was imported.")
  }

  id
}

spec fn keeps_messages(was: State, db: State) -> Bool {
  every id: Text {
    was.messages.row(id) is none or identical(db.messages.row(id), was.messages.row(id))
  }
}
