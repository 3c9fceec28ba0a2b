// The product's screens. Each has messages in order, and may share them with others.
import calls { Edit, Seen }
import unicode
import server/backend { Staff, Tx, User }
import ./access
import ./state { Screen, ScreenName, State }

// A screen, as a list or a link mentions it.
pub data ScreenLink { key id: Text, name: ScreenName }

fn by_name(rows: [(Text, Screen)]) -> List<ScreenLink> {
  claim result.size == rows.size
  claim every (id, _) in rows {
    any link in result { link.id == id }
  }

  claim every link in result {
    any (id, _) in rows { link.id == id }
  }

  unsorted = rows.map(((id, screen)) => ScreenLink { id, name: screen.name })
  unsorted.sorted_by(link => unicode.name_key(link.name))
}

pub fn links(db: State) -> List<ScreenLink> {
  claim result.size == db.screens.size()
  claim every id: Text {
    (db.screens.row(id) is not none) == any link in result { link.id == id }
  }

  by_name(db.screens.all().to_list())
}

// The screens that have this message on them.
pub fn showing(db: State, message_id: Str) -> List<ScreenLink> {
  claim every id: Text {
    db.shows(id, message_id) == any link in result { link.id == id }
  }

  rows = db.screens.all_with_key(it => it.message, message_id).to_list()
  prove every (id, _) in rows { db.shows(id, message_id) }
  prove every id: Text {
    if db.shows(id, message_id) {
      any (other, _) in rows { other == id }
    }
  }

  by_name(rows)
}

// Puts a message on just these screens, and makes any that don't exist yet.
pub fn set_showing(edit db: State, edit tx: Tx, message_id: Str, names: [ScreenName]) {
  claim keeps_other_messages(old db, db, message_id)

  var wanted = List<Text>()
  for name in names { wanted.push(find_or_add(edit db, edit tx, name)) }

  for link in showing(db, message_id) {
    if not wanted.has(link.id) { drop_message(edit db, link.id, message_id) }
  }

  for id in wanted { append_message(edit db, id, message_id) }
}

pub fn drop_everywhere(edit db: State, message_id: Str) {
  claim every id: Text { not db.shows(id, message_id) }
  claim keeps_other_messages(old db, db, message_id)

  for link in showing(db, message_id) { drop_message(edit db, link.id, message_id) }
}

// Whether every other message is on just the screens that it was on.
pub spec fn keeps_other_messages(was: State, db: State, message_id: Str) -> Bool {
  every id: Text {
    every other: Text {
      other == message_id or db.shows(id, other) == was.shows(id, other)
    }
  }
}

export query list(_: User, db: State) -> List<ScreenLink> { links(db) }

export mutation add(_: Staff, edit db: State, edit tx: Tx, name: ScreenName) -> Text {
  if id_called(db, name) is not none { fail name_taken(name) }
  find_or_add(edit db, edit tx, name)
}

export mutation rename(_: Staff, edit db: State, id: Text, change: Edit<ScreenName>) -> ScreenName {
  saved = access.screen(db, id)
  name = change.over(saved.name)
  if id_called(db, name) is some(other) and other != id { fail name_taken(name) }
  db.screens.put(id, Screen { ..saved, name })
  name
}

// Its messages and their translations stay.
export mutation delete(_: Staff, edit db: State, id: Text, message_ids: Seen<List<Text>>) {
  message_ids.check_unchanged(access.screen(db, id).message_ids)
  db.screens.remove(id)
}

export mutation put_on(_: Staff, edit db: State, id: Text, message_id: Text) {
  _ = (access.screen(db, id), access.message(db, message_id))
  append_message(edit db, id, message_id)
}

export mutation take_off(_: Staff, edit db: State, id: Text, message_id: Text) {
  drop_message(edit db, id, message_id)
}

// Moves a message to just before another, or else to the end. It goes by ids and not by positions,
// so it keeps what another developer has added meanwhile.
export mutation move(_: Staff, edit db: State, id: Text, message_id: Text, before: Text?) {
  var screen = access.screen(db, id)
  _ = screen.message_ids.remove(position_on(screen, message_id))
  position = if before is some(next) { position_on(screen, next) } else { screen.message_ids.size }
  screen.message_ids.insert(position, message_id)
  db.screens.put(id, screen)
}

fn position_on(screen: Screen, message_id: Str) -> Size {
  screen.message_ids.find(message_id)
    else fail calls.invalid("Someone has just taken a message off this screen, so nothing moved.")
}

fn id_called(db: State, name: Str) -> Text? {
  (id, _) = try db.screens.find(it => it.name, unicode.name_key(name))
  id
}

fn name_taken(name: Str) -> calls.CallError {
  calls.invalid("There's already a screen called {name}.")
}

pub fn find_or_add(edit db: State, edit tx: Tx, name: ScreenName) -> Text {
  if id_called(db, name) is some(found) { return found }
  id = tx.new_id()
  db.screens.insert(id, Screen { name })
  id
}

pub fn append_message(edit db: State, id: Str, message_id: Str) {
  claim keeps_other_messages(old db, db, message_id)

  _ = db.screens.update(id, screen => {
    if not screen.message_ids.has(message_id) { screen.message_ids.push(message_id) }
  })
}

fn drop_message(edit db: State, id: Str, message_id: Str) {
  claim not db.shows(id, message_id) and db.screens.differs_only_at((old db).screens, id)
  claim keeps_other_messages(old db, db, message_id)

  _ = db.screens.update(id, screen => screen.message_ids.retain(other => other != message_id))
}
