// What a language's readers would see on each screen.
import server/backend { User }
import server/store
import ./access
import ./coverage { Status, is_covered, says }
import ./languages { Named }
import ./screens
import ./state { Kind, ScreenName, State }

pub data Line { key message_id: Text, name: Text, kind: Kind, text: Text }

// `language` is the one that the screen is shown in, which may not be the one that was asked for.
pub data Preview {
  key screen_id: Text,
  screen_name: ScreenName,
  language: Named,
  lines: List<Line>,
}

pub data Gallery { asked: Named, previews: List<Preview> }

// A message that keeps a language from being used for a screen.
pub data Lack { key message_id: Text, original: Text, status: Status }

// One language along a chain.
pub data Step { language: Named, lacks: List<Lack> }

// A preview, and why it's in the language that it is.
pub data Explained { preview: Preview, steps: List<Step> }

// With no tag, these two show the original.
export query all(_: User, db: State, tag: Text?) -> Gallery {
  spec asked_tag = tag else db.languages.original

  // These are the store's checks of itself, which come with any walk over a table.
  claim never panics except [store.panic_too_many_rows, store.panic_key_has_wrong_type]
  claim if db.is_valid() { succeeds == db.languages.has(asked_tag) }
  claim if succeeds {
    result.asked.tag == asked_tag and every it in result.previews { is_preview(db, asked_tag, it) }
  }

  // It has every screen, and has no room for one twice.
  claim if succeeds {
    result.previews.size == db.screens.size() and every id: Text {
      db.screens.row(id) is none or any it in result.previews { it.screen_id == id }
    }
  }

  asked = languages.named(db, tag else db.languages.original)
  Gallery { previews: screens.links(db).map(link => preview(db, link.id, asked.tag)), asked }
}

export query one(_: User, db: State, screen_id: Text, tag: Text?) -> Explained {
  spec asked_tag = tag else db.languages.original
  claim never panics
  claim if db.is_valid() {
    succeeds == (db.languages.has(asked_tag) and db.screens.row(screen_id) is not none)
  }

  claim if succeeds {
    result.preview.screen_id == screen_id and is_preview(db, asked_tag, result.preview)
  }

  claim if succeeds {
    result.steps.map(it => it.language.tag) == db.languages.chain(asked_tag)
  }

  asked = languages.named(db, tag else db.languages.original)
  ids = access.screen(db, screen_id).message_ids
  Explained {
    preview: preview(db, screen_id, asked.tag),
    steps: db.languages.chain(asked.tag).map(along => step(db, along, ids)),
  }
}

pub fn preview(db: State, screen_id: Str, tag: Str) -> Preview {
  require db.languages.has(tag)
  claim never panics
  claim if db.is_valid() { succeeds == (db.screens.row(screen_id) is not none) }
  claim if succeeds {
    result.screen_id == screen_id and is_preview(db, tag, result)
  }

  screen = access.screen(db, screen_id)
  shown = shown_in(db, tag, screen.message_ids)
  var lines = List<Line>()
  for id in screen.message_ids { lines.push(line_in(db, shown, id)) }
  Preview { screen_id, screen_name: screen.name, language: languages.named(db, shown), lines }
}

// The language in which readers of `tag` get a screen that has these messages.
pub fn shown_in(db: State, tag: Str, ids: [Text]) -> Text {
  require db.languages.has(tag)
  claim never panics
  claim db.languages.has(result)
  claim result == db.languages.original or every id in ids { is_covered(db, result, id) }
  claim if db.has_messages(ids) { is_first_to_cover(db, db.languages.chain(tag), ids, result) }

  chain = db.languages.chain(tag)
  chain.first_where(
    along => along == db.languages.original
      or ids.all(id => coverage.status(db, along, id) is :current)
  ) else panic("every chain ends with the original")
}

// Whether this is what readers of `tag` should get.
spec fn is_preview(db: State, tag: Str, it: Preview) -> Bool {
  screen = db.screens.row(it.screen_id) else return false

  // It never mixes languages, or shows a translation of words that have been rewritten.
  is_unmixed = every line in it.lines { says(db, it.language.tag, line.message_id, line.text) }

  // A download files each line under its name.
  is_labeled = every line in it.lines {
    db.messages.row(line.message_id) is some(message)
      and line.name == message.name
      and line.kind == message.kind
  }

  // It has all of the screen's messages in order, in the first language that covers them.
  is_unmixed
    and is_labeled
    and it.screen_name == screen.name
    and it.lines.map(line => line.message_id) == screen.message_ids
    and db.languages.has(tag)
    and is_first_to_cover(db, db.languages.chain(tag), screen.message_ids, it.language.tag)
}

spec fn is_first_to_cover(db: State, chain: [Text], ids: [Text], tag: Str) -> Bool {
  any at in 0..chain.size {
    chain[at] == tag and every id in ids { is_covered(db, tag, id) } and every earlier in 0..at {
      any id in ids { not is_covered(db, chain[earlier], id) }
    }
  }
}

fn line_in(db: State, tag: Str, message_id: Str) -> Line {
  proved require tag == db.languages.original or is_covered(db, tag, message_id)
  claim never panics

  message = access.message(db, message_id)
  text = coverage.wording(db, tag, message_id) else panic("the language covers the screen")
  Line { message_id, name: message.name, kind: message.kind, text }
}

fn step(db: State, tag: Str, ids: [Text]) -> Step {
  claim if db.languages.has(tag) and db.has_messages(ids) { succeeds }
  claim if succeeds { result.language.tag == tag }

  lacks = coverage.lacking(db, tag, ids).map(message_id => Lack {
    message_id,
    original: access.message(db, message_id).original,
    status: coverage.status(db, tag, message_id),
  })

  Step { language: languages.named(db, tag), lacks }
}
