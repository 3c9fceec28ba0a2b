// What's left to translate into a language, with what holds back the most screens first.
import server/backend { User }
import ./access
import ./coverage { Status, is_covered }
import ./languages { Named }
import ./state { Screen, State }

// A translation that's missing or outdated. Of the screens that it holds back, it `completes` those
// that lack nothing else.
pub data Gap { message_id: Text, holds_back: Int, completes: Int }

pub data Wanted { gap: Gap, language: Named, name: Text, original: Text, status: Status }
pub data Done { key message_id: Text, name: Text, original: Text, translation: Text }
pub data Queue { language: Named, wanted: List<Wanted>, done: List<Done> }

export query queue(_: User, db: State, tag: Text) -> Queue {
  language = languages.named(db, tag)
  Queue { wanted: wanted(db, language), done: done(db, tag), language }
}

pub fn wanted(db: State, language: Named) -> List<Wanted> {
  ranked(db, language.tag).map(gap => {
    message = access.message(db, gap.message_id)
    status = coverage.status(db, language.tag, gap.message_id)
    Wanted { gap, language, name: message.name, original: message.original, status }
  })
}

fn done(db: State, tag: Str) -> List<Done> {
  var found = List<Done>()
  for row in db.messages.all_by(it => it.name) {
    (message_id, message) = (row.key(), row.value())
    translation = coverage.wording(db, tag, message_id) else continue
    found.push(Done { message_id, name: message.name, original: message.original, translation })
  }

  found
}

// A smaller rank comes first.
pub fn Gap.rank(self) -> (Int, Int) { (-@holds_back, -@completes) }

fn ranked(db: State, tag: Str) -> List<Gap> {
  // Nothing that's missing is left out, and nothing that's covered is listed.
  claim every id in db.messages.all().keys() {
    is_covered(db, tag, id) or any gap in result { gap.message_id == id }
  }

  claim every gap in result { not is_covered(db, tag, gap.message_id) }

  claim every gap in result {
    gap.holds_back == db.screens.all().values().count(it => it.message_ids.has(gap.message_id))
  }

  claim every i in 1..result.size { result[i - 1].holds_back >= result[i].holds_back }

  screens = db.screens.all().values()
  (uses, last_lacks) = (count_uses(screens), count_last_lacks(db, tag, screens))
  var gaps = List<Gap>()
  for message_id in db.messages.all().keys() {
    if coverage.status(db, tag, message_id) is :current { continue }
    (holds_back, completes) = (uses.get(message_id) else 0, last_lacks.get(message_id) else 0)
    gaps.push(Gap { message_id, holds_back, completes })
  }

  gaps.sort_by(gap => gap.rank())
  gaps
}

// How many screens each message is on.
fn count_uses(screens: [Screen]) -> Map<Text, Int> {
  claim every id: Text {
    (result.get(id) else 0) == screens.count(it => it.message_ids.has(id))
  }

  var counts = Map<Text, Int>()
  for screen in screens {
    for message_id in Set.of(screen.message_ids) { counts.get_or_insert(message_id, 0) += 1 }
  }

  counts
}

// How many screens lack each message and no other.
fn count_last_lacks(db: State, tag: Str, screens: [Screen]) -> Map<Text, Int> {
  var counts = Map<Text, Int>()
  for screen in screens {
    if coverage.lacking(db, tag, screen.message_ids) is [id] { counts.get_or_insert(id, 0) += 1 }
  }

  counts
}
