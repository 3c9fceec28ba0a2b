// The product's screens. Each has messages in order, and may share them with others.
import calls { Edit, Seen }
import unicode
import server/backend { Staff, Tx, User }
import ./access
import ./state { Screen, ScreenName, State }

// A screen, as a list or a link mentions it.
pub data ScreenLink { key id: Text, name: ScreenName }

// This doesn't copy each screen's messages, of which there may be thousands.
fn by_name(db: State, ids: [Text]) -> List<ScreenLink> {
  proved require every id in ids { db.screens.row(id) is not none }
  claim result.size == ids.size
  claim every id: Text {
    ids.has(id) == any link in result { link.id == id }
  }

  unsorted = ids.map(id => ScreenLink {
    id,
    name: db.screens.read(id, screen => copy screen.name) else panic("the screen exists"),
  })

  unsorted.sorted_by(link => unicode.name_key(link.name))
}

pub fn links(db: State) -> List<ScreenLink> {
  claim result.size == db.screens.size()
  claim every id: Text {
    (db.screens.row(id) is not none) == any link in result { link.id == id }
  }

  by_name(db, db.screens.all().keys())
}

// The screens that have this message on them.
pub fn showing(db: State, message_id: Str) -> List<ScreenLink> {
  claim every id: Text {
    db.shows(id, message_id) == any link in result { link.id == id }
  }

  by_name(db, db.screens.all_with_key(it => it.message, message_id).keys())
}

// Puts a message on just these screens, and makes any that don't exist yet.
pub fn set_showing(edit db: State, edit tx: Tx, message_id: Str, names: [ScreenName]) {
  claim keeps_other_messages(old db, db, [message_id])

  var wanted = Set<Text>()
  for name in names { wanted.add(find_or_add(edit db, edit tx, name)) }

  for link in showing(db, message_id) {
    if not wanted.has(link.id) { drop_messages(edit db, link.id, Set.of([Text(message_id)])) }
  }

  for id in wanted { append_messages(edit db, id, [message_id]) }
}

pub fn drop_everywhere(edit db: State, message_ids: [Text]) {
  claim every id: Text {
    every message_id in message_ids { not db.shows(id, message_id) }
  }

  claim keeps_other_messages(old db, db, message_ids)

  dropped = Set.of(message_ids)
  ids = db.screens.all().keys()
  for at, id in ids {
    invariant every other: Text {
      every message_id: Text {
        is_dropped = ids[..at].has(other) and dropped.has(message_id)
        db.shows(other, message_id) == ((old db).shows(other, message_id) and not is_dropped)
      }
    }

    drop_messages(edit db, id, dropped)
  }
}

// Whether every other message is on just the screens that it was on.
pub spec fn keeps_other_messages(was: State, db: State, message_ids: [Text]) -> Bool {
  every id: Text {
    every other: Text {
      message_ids.has(other) or db.shows(id, other) == was.shows(id, other)
    }
  }
}

export query list(_: User, db: State) -> List<ScreenLink> { links(db) }

export mutation add(_: Staff, edit db: State, edit tx: Tx, name: ScreenName) -> Text {
  if id_called(db, name) is not none { fail name_taken(name) }
  find_or_add(edit db, edit tx, name)
}

export mutation rename(_: Staff, edit db: State, id: Text, change: Edit<ScreenName>) -> ScreenName {
  saved = access.screen(db, id)
  name = change.over(saved.name)
  if id_called(db, name) is some(other) and other != id { fail name_taken(name) }
  db.screens.put(id, Screen { ..saved, name })
  name
}

// Its messages and their translations stay.
export mutation delete(_: Staff, edit db: State, id: Text, message_ids: Seen<List<Text>>) {
  message_ids.check_unchanged(access.screen(db, id).message_ids)
  db.screens.remove(id)
}

export mutation put_on(_: Staff, edit db: State, id: Text, message_id: Text) {
  _ = (access.screen(db, id), access.message(db, message_id))
  append_messages(edit db, id, [message_id])
}

export mutation take_off(_: Staff, edit db: State, id: Text, message_id: Text) {
  drop_messages(edit db, id, Set.of([message_id]))
}

// Moves a message to just before another, or else to the end. It goes by ids and not by positions,
// so it keeps what another developer has added meanwhile.
export mutation move(_: Staff, edit db: State, id: Text, message_id: Text, before: Text?) {
  var screen = access.screen(db, id)
  _ = screen.message_ids.remove(position_on(screen, message_id))
  position = if before is some(next) { position_on(screen, next) } else { screen.message_ids.size }
  screen.message_ids.insert(position, message_id)
  db.screens.put(id, screen)
}

fn position_on(screen: Screen, message_id: Str) -> Size {
  screen.message_ids.find(message_id)
    else fail calls.invalid("Someone has just taken a message off this screen, so nothing moved.")
}

fn id_called(db: State, name: Str) -> Text? {
  (id, _) = try db.screens.find(it => it.name, unicode.name_key(name))
  id
}

fn name_taken(name: Str) -> calls.CallError {
  calls.invalid("There's already a screen called {name}.")
}

pub fn find_or_add(edit db: State, edit tx: Tx, name: ScreenName) -> Text {
  if id_called(db, name) is some(found) { return found }
  id = tx.new_id()
  db.screens.insert(id, Screen { name })
  id
}

// Each change to a screen indexes all of its messages again, so these two take many at once.
pub fn append_messages(edit db: State, id: Str, message_ids: [Text]) {
  claim keeps_other_messages(old db, db, message_ids)

  _ = db.screens.update(id, screen => {
    present = Set.of(screen.message_ids)
    screen.message_ids.extend(message_ids.filter(message_id => not present.has(message_id)))
  })
}

fn drop_messages(edit db: State, id: Str, dropped: Set<Text>) {
  claim db.screens.differs_only_at((old db).screens, id)
  claim every message_id: Text {
    db.shows(id, message_id) == ((old db).shows(id, message_id) and not dropped.has(message_id))
  }

  screen = db.screens.get(id) else return
  kept = screen.message_ids.filter(message_id => not dropped.has(message_id))
  if kept != screen.message_ids { db.screens.put(id, Screen { ..screen, message_ids: kept }) }
}
