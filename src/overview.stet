// The state of the whole product, across its languages.
import fields
import server/backend { User }
import ./access
import ./backlog { Wanted, is_accurate, is_in_order, is_lacking, is_ranking, screens_with }
import ./coverage
import ./languages { Named }
import ./previews
import ./sample
import ./screens
import ./state { State }

const top_count = 8

pub data Progress { language: Named, whole_screens: Int, missing: Int, outdated: Int }

// One screen in one language, which `lacks` this many of its messages.
pub data Cell { tag: Text, shown_in: Text, is_original: Bool, lacks: Int }
pub data ScreenRow { key id: Text, name: Text, cells: List<Cell> }

pub ScreenRow is fields.Fields

// A screen with no messages has nothing to translate, so it isn't in `screens` or any count.
pub data Overview {
  may_load_sample: Bool,
  top: List<Wanted>,
  languages: List<Progress>,
  screens: List<ScreenRow>,
}

export query get(_: User, db: State) -> Overview {
  claim succeeds
  claim if succeeds { is_top(db, result.top) }

  targets = languages.translated(db)
  rows = screens.links(db).filter_map(link => screen_row(db, link.id, targets))
  var top = List<Wanted>(), progress = List<Progress>()
  for column, language in targets {
    // `top` is the ranking of the languages so far.
    invariant are_holdups(db, top) and is_in_order(top) and top.size <= 8
    invariant every it in top {
      any done in 0..column { targets[done].tag == it.language.tag }
    }

    invariant every done in 0..column { leaves_out_only_less(db, top, targets[done].tag) }

    wanted = backlog.wanted(db, language)
    top = top_with(db, top, language.tag, wanted)
    progress.push(Progress {
      language,
      whole_screens: rows.count(row => row.cells[column].lacks == 0),
      missing: wanted.count(it => it.status is :missing),
      outdated: wanted.count(it => it.status is :outdated),
    })
  }

  Overview { may_load_sample: sample.is_empty(db), top, languages: progress, screens: rows }
}

// Takes one more language into the ranking, since all that every language lacks wouldn't fit in
// memory at once.
fn top_with(db: State, top: [Wanted], tag: Str, wanted: [Wanted]) -> List<Wanted> {
  proved require are_holdups(db, top) and is_in_order(top) and top.size <= 8
  proved require every it in top { it.language.tag != tag }
  proved require db.languages.has(tag) and is_ranking(db, tag, wanted)
  claim are_holdups(db, result) and is_in_order(result) and result.size <= 8
  claim every it in result {
    it.language.tag == tag or any other in top { identical(it, other) }
  }

  claim leaves_out_only_less(db, result, tag)
  claim every earlier: Text {
    if leaves_out_only_less(db, top, earlier) { leaves_out_only_less(db, result, earlier) }
  }

  most_wanted(copy top, wanted.filter(it => it.gap.holds_back > 0))
}

// In a tie, `top` comes before `more`.
fn most_wanted(take top: List<Wanted>, take more: List<Wanted>) -> List<Wanted> {
  proved require is_in_order(top)
  spec all = old top + old more
  claim is_in_order(result) and result.size <= 8
  claim every it in result {
    any other in all { identical(it, other) }
  }

  claim if all.all_distinct(it => (it.language.tag, it.gap.message_id)) {
    result.all_distinct(it => (it.language.tag, it.gap.message_id))
  }

  claim every other in all {
    lists(result, other.language.tag, other.gap.message_id)
      or (result.size == 8 and every it in result { it.gap.holds_back >= other.gap.holds_back })
  }

  // A full ranking gives way only to what holds back at least as much as its last.
  spec least = (old top).get(7)?.gap.holds_back else 0
  claim if (old top).size == 8 {
    result.size == 8 and every it in result { it.gap.holds_back >= least }
  }

  prove top.size != 8 or count_from(top, least) == 8
  var holdups = top + more
  holdups.sort_by(it => it.gap.rank())
  proof only_earlier_hold_back_more(holdups, least)
  holdups.truncate(top_count)
  holdups
}

fn screen_row(db: State, id: Str, targets: [Named]) -> ScreenRow? {
  claim succeeds == (db.screens.row(id) is not none)

  screen = access.screen(db, id)
  if screen.message_ids.is_empty() { return none }
  cells = targets.map(language => cell(db, language.tag, screen.message_ids))
  ScreenRow { id, name: screen.name, cells }
}

fn cell(db: State, tag: Str, message_ids: [Text]) -> Cell {
  claim succeeds

  shown = previews.shown_in(db, tag, message_ids)
  Cell {
    tag,
    shown_in: languages.named(db, shown).name,
    is_original: shown == db.languages.original,
    lacks: coverage.lacking(db, tag, message_ids).size,
  }
}

// ## The rule, for claims

spec fn is_top(db: State, top: [Wanted]) -> Bool {
  are_holdups(db, top)
    and is_in_order(top)
    and top.size <= 8
    and every tag: Text { leaves_out_only_less(db, top, tag) }
}

// A translation that holds back a screen is left out only for eight that hold back as many.
spec fn leaves_out_only_less(db: State, top: [Wanted], tag: Str) -> Bool {
  every id: Text {
    if is_holdup(db, tag, id) and not lists(top, tag, id) {
      top.size == 8 and every it in top { it.gap.holds_back >= screens_with(db, id) }
    }
  }
}

spec fn is_holdup(db: State, tag: Str, message_id: Str) -> Bool {
  db.languages.has(tag) and is_lacking(db, tag, message_id) and screens_with(db, message_id) > 0
}

spec fn are_holdups(db: State, wanted: [Wanted]) -> Bool {
  wanted.all_distinct(it => (it.language.tag, it.gap.message_id)) and every it in wanted {
    is_holdup(db, it.language.tag, it.gap.message_id) and is_accurate(db, it)
  }
}

spec fn lists(wanted: [Wanted], tag: Str, message_id: Str) -> Bool {
  any it in wanted { it.language.tag == tag and it.gap.message_id == message_id }
}

spec fn count_from(wanted: [Wanted], least: Int) -> Int {
  wanted.count(it => it.gap.holds_back >= least)
}

proof fn only_earlier_hold_back_more(sorted: [Wanted], least: Int) {
  require is_in_order(sorted)
  claim every at in 0..sorted.size {
    sorted[at].gap.holds_back >= least or count_from(sorted, least) <= at
  }

  if sorted.size > 0 {
    only_earlier_hold_back_more(sorted[..sorted.size - 1], least)
  }
}
