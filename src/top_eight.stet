// The eight translations, across all languages, that hold back the most screens.
//
// A holdup is a missing or outdated translation that holds back a screen. Each has its turn to be
// put in its place in the ranking, and whatever is then ninth is dropped. The proof is that:
// 1. The ranking is always in order, and has up to eight holdups, once each.
// 2. Nothing is in it before its turn, so nothing is put in twice.
// 3. Whatever has had its turn is in it, or else eight that hold back as many are. That stays true,
//    since a place is only ever taken by what holds back as many or more.
import ./backlog { Gap, Wanted, is_accurate, is_in_order, is_lacking, screens_with }
import ./languages { Named }
import ./state { State }

const places = 8

// `queue_sizes` is how many messages each language lacks, by its tag. The overview's totals need
// those, and counting them again would slow it down.
pub data Ranking { top: List<Wanted>, queue_sizes: Map<Text, Int> }

// This takes a language at a time, since all that every language lacks wouldn't fit in memory.
pub fn rank(db: State) -> Ranking {
  claim succeeds and is_top(db, result.top)

  targets = languages.translated(db)
  var top = List<Wanted>(), queue_sizes = Map<Text, Int>()
  for turn, language in targets {
    // Those three sentences, between languages.
    invariant is_sound(db, top)
    invariant every later in turn..targets.size { has_none_in(top, targets[later].tag) }
    invariant every done in 0..turn { leaves_out_only_less(db, top, targets[done].tag) }

    gaps = backlog.ranked(db, language.tag)
    queue_sizes[language.tag] = gaps.size
    for at, gap in gaps {
      // The same, partway through one.
      invariant is_sound(db, top)
      invariant every later in turn + 1..targets.size { has_none_in(top, targets[later].tag) }
      invariant every later in at..gaps.size {
        not lists(top, language.tag, gaps[later].message_id)
      }

      invariant every done in 0..turn { leaves_out_only_less(db, top, targets[done].tag) }
      invariant every done in 0..at { is_settled(db, top, language.tag, gaps[done].message_id) }

      if gap.holds_back > 0 { put_in_place(edit top, db, language, gap) }
    }
  }

  Ranking { top, queue_sizes }
}

// In a tie, what's already there stays ahead. The claim is the end of the third sentence.
fn put_in_place(edit top: List<Wanted>, db: State, language: Named, gap: Gap) {
  proved require is_sound(db, top)
  claim every tag: Text {
    every id: Text {
      if is_settled(db, old top, tag, id) { is_settled(db, top, tag, id) }
    }
  }

  place = top.find_where(it => gap.rank() < it.gap.rank()) else top.size
  if place == places { return }
  top.insert(place, backlog.describe(db, language, gap))
  top.truncate(places)
}

// ## The rule, for claims

pub spec fn is_top(db: State, top: [Wanted]) -> Bool {
  is_sound(db, top) and every tag: Text { leaves_out_only_less(db, top, tag) }
}

spec fn is_sound(db: State, top: [Wanted]) -> Bool {
  are_holdups(db, top) and is_in_order(top) and top.size <= 8
}

spec fn leaves_out_only_less(db: State, top: [Wanted], tag: Str) -> Bool {
  every id: Text { is_settled(db, top, tag, id) }
}

// A translation that holds back a screen is left out only for eight that hold back as many.
spec fn is_settled(db: State, top: [Wanted], tag: Str, id: Str) -> Bool {
  not is_holdup(db, tag, id)
    or lists(top, tag, id)
    or (top.size == 8 and every it in top { it.gap.holds_back >= screens_with(db, id) })
}

spec fn is_holdup(db: State, tag: Str, message_id: Str) -> Bool {
  db.languages.has(tag) and is_lacking(db, tag, message_id) and screens_with(db, message_id) > 0
}

spec fn are_holdups(db: State, wanted: [Wanted]) -> Bool {
  wanted.all_distinct(it => (it.language.tag, it.gap.message_id)) and every it in wanted {
    is_holdup(db, it.language.tag, it.gap.message_id) and is_accurate(db, it)
  }
}

spec fn lists(wanted: [Wanted], tag: Str, message_id: Str) -> Bool {
  any it in wanted { it.language.tag == tag and it.gap.message_id == message_id }
}

spec fn has_none_in(wanted: [Wanted], tag: Str) -> Bool {
  every it in wanted { it.language.tag != tag }
}
