// What's left to translate into a language, with what holds back the most screens first.
import server/backend { User }
import ./access
import ./coverage { Status, is_covered, says }
import ./languages { Named }
import ./state { Screen, State }

// A translation that's missing or outdated. Of the screens that it holds back, it `completes` those
// that lack nothing else.
pub data Gap { message_id: Text, holds_back: Int, completes: Int }

pub data Wanted { gap: Gap, language: Named, name: Text, original: Text, status: Status }
pub data Done { key message_id: Text, name: Text, original: Text, translation: Text }
pub data Queue { language: Named, wanted: List<Wanted>, done: List<Done> }

export query queue(_: User, db: State, tag: Text) -> Queue {
  claim succeeds == db.languages.has(tag)
  claim if succeeds {
    result.language.tag == tag and is_ranking(db, tag, result.wanted)
  }

  // An outdated translation never passes as done.
  claim if succeeds {
    every it in result.done { says(db, tag, it.message_id, it.translation) }
  }

  language = languages.named(db, tag)
  Queue { wanted: wanted(db, language), done: done(db, tag), language }
}

pub fn wanted(db: State, language: Named) -> List<Wanted> {
  claim succeeds and is_ranking(db, language.tag, result)

  ranked(db, language.tag).map(gap => describe(db, language, gap))
}

pub fn describe(db: State, language: Named, gap: Gap) -> Wanted {
  message = access.message(db, gap.message_id)
  status = coverage.status(db, language.tag, gap.message_id)
  Wanted { gap, language, name: message.name, original: message.original, status }
}

pub fn done(db: State, tag: Str) -> List<Done> {
  claim every it in result { says(db, tag, it.message_id, it.translation) }

  var found = List<Done>()
  for row in db.messages.all_by(it => it.name) {
    (message_id, message) = (row.key(), row.value())
    translation = coverage.wording(db, tag, message_id) else continue
    found.push(Done { message_id, name: message.name, original: message.original, translation })
  }

  found
}

// A smaller rank comes first.
pub fn Gap.rank(self) -> (Int, Int) { (-@holds_back, -@completes) }

pub fn ranked(db: State, tag: Str) -> List<Gap> {
  claim every id: Text {
    is_lacking(db, tag, id) == any gap in result { gap.message_id == id }
  }

  claim result.all_distinct(gap => gap.message_id)
  claim every gap in result { has_true_counts(db, tag, gap) }
  claim every later in 0..result.size {
    every earlier in 0..later { not outranks(result[later], result[earlier]) }
  }

  screens = db.screens.all().values()
  (uses, last_lacks) = (count_uses(screens), count_last_lacks(db, tag, screens))
  var gaps = List<Gap>()
  for message_id in db.messages.all().keys() {
    if coverage.status(db, tag, message_id) is :current { continue }
    (holds_back, completes) = (uses.get(message_id) else 0, last_lacks.get(message_id) else 0)
    gaps.push(Gap { message_id, holds_back, completes })
  }

  gaps.sort_by(gap => gap.rank())
  gaps
}

// How many screens each message is on.
fn count_uses(screens: [Screen]) -> Map<Text, Int> {
  claim every id: Text {
    (result.get(id) else 0) == screens.count(it => it.message_ids.has(id))
  }

  var counts = Map<Text, Int>()
  for screen in screens {
    for message_id in Set.of(screen.message_ids) { counts.get_or_insert(message_id, 0) += 1 }
  }

  counts
}

// How many screens lack each message and no other.
fn count_last_lacks(db: State, tag: Str, screens: [Screen]) -> Map<Text, Int> {
  claim every id: Text {
    (result.get(id) else 0) == screens.count(it => lacks_only(db, tag, it, id))
  }

  var counts = Map<Text, Int>()
  for screen in screens {
    if coverage.lacking(db, tag, screen.message_ids) is [id] { counts.get_or_insert(id, 0) += 1 }
  }

  counts
}

// ## The rule, for claims

pub spec fn is_ranking(db: State, tag: Str, wanted: [Wanted]) -> Bool {
  // Nothing that's missing is left out, nothing else is listed, and nothing is listed twice.
  has_what_it_lacks = every id: Text {
    is_lacking(db, tag, id) == any it in wanted { it.gap.message_id == id }
  }

  has_what_it_lacks
    and wanted.all_distinct(it => it.gap.message_id)
    and is_in_order(wanted)
    and every it in wanted { it.language.tag == tag and is_accurate(db, it) }
}

pub spec fn is_lacking(db: State, tag: Str, message_id: Str) -> Bool {
  db.messages.row(message_id) is not none and not is_covered(db, tag, message_id)
}

pub spec fn is_accurate(db: State, it: Wanted) -> Bool {
  message = db.messages.row(it.gap.message_id) else return false
  it.name == message.name
    and it.original == message.original
    and it.status == coverage.status(db, it.language.tag, it.gap.message_id)
    and has_true_counts(db, it.language.tag, it.gap)
}

spec fn has_true_counts(db: State, tag: Str, gap: Gap) -> Bool {
  gap.holds_back == screens_with(db, gap.message_id)
    and gap.completes
      == db.screens.all().values().count(it => lacks_only(db, tag, it, gap.message_id))
}

pub spec fn screens_with(db: State, message_id: Str) -> Int {
  db.screens.all().values().count(it => it.message_ids.has(message_id))
}

spec fn lacks_only(db: State, tag: Str, screen: Screen, message_id: Str) -> Bool {
  screen.message_ids.filter(id => not is_covered(db, tag, id)) is [only] and only == message_id
}

pub spec fn is_in_order(wanted: [Wanted]) -> Bool {
  every later in 0..wanted.size {
    every earlier in 0..later { not outranks(wanted[later].gap, wanted[earlier].gap) }
  }
}

spec fn outranks(a: Gap, b: Gap) -> Bool {
  a.holds_back > b.holds_back or (a.holds_back == b.holds_back and a.completes > b.completes)
}
