// The state of the whole product, across its languages.
import fields
import server/backend { User }
import ./access
import ./backlog { Wanted, is_accurate, is_in_order, is_lacking, screens_with }
import ./coverage
import ./languages { Named }
import ./previews
import ./sample
import ./screens
import ./state { State }

const top_count = 8

pub data Progress { language: Named, whole_screens: Int, missing: Int, outdated: Int }

// One screen in one language, which `lacks` this many of its messages.
pub data Cell { tag: Text, shown_in: Text, is_original: Bool, lacks: Int }
pub data ScreenRow { key id: Text, name: Text, cells: List<Cell> }

pub ScreenRow is fields.Fields

// A screen with no messages has nothing to translate, so it isn't in `screens` or any count.
pub data Overview {
  may_load_sample: Bool,
  top: List<Wanted>,
  languages: List<Progress>,
  screens: List<ScreenRow>,
}

export query get(_: User, db: State) -> Overview {
  claim succeeds
  claim if succeeds { is_top(db, result.top) }

  targets = languages.translated(db)
  rows = screens.links(db).filter_map(link => screen_row(db, link.id, targets))
  var holdups = List<Wanted>(), progress = List<Progress>()
  for column, language in targets {
    invariant are_holdups(db, holdups)
    invariant every it in holdups {
      any done in 0..column { targets[done].tag == it.language.tag }
    }

    invariant every done in 0..column {
      every id: Text {
        if is_holdup(db, targets[done].tag, id) { lists(holdups, targets[done].tag, id) }
      }
    }

    wanted = backlog.wanted(db, language)
    holdups.extend(wanted.filter(it => it.gap.holds_back > 0))
    progress.push(Progress {
      language,
      whole_screens: rows.count(row => row.cells[column].lacks == 0),
      missing: wanted.count(it => it.status is :missing),
      outdated: wanted.count(it => it.status is :outdated),
    })
  }

  top = most_wanted(holdups)
  Overview { may_load_sample: sample.is_empty(db), top, languages: progress, screens: rows }
}

fn most_wanted(take holdups: List<Wanted>) -> List<Wanted> {
  spec all = old holdups
  claim is_in_order(result) and result.size <= 8
  claim every it in result {
    any other in all { identical(it, other) }
  }

  claim if all.all_distinct(it => (it.language.tag, it.gap.message_id)) {
    result.all_distinct(it => (it.language.tag, it.gap.message_id))
  }

  claim every other in all {
    lists(result, other.language.tag, other.gap.message_id)
      or (result.size == 8 and every it in result { it.gap.holds_back >= other.gap.holds_back })
  }

  holdups.sort_by(it => it.gap.rank())
  holdups.truncate(top_count)
  holdups
}

fn screen_row(db: State, id: Str, targets: [Named]) -> ScreenRow? {
  claim succeeds == (db.screens.row(id) is not none)

  screen = access.screen(db, id)
  if screen.message_ids.is_empty() { return none }
  cells = targets.map(language => cell(db, language.tag, screen.message_ids))
  ScreenRow { id, name: screen.name, cells }
}

fn cell(db: State, tag: Str, message_ids: [Text]) -> Cell {
  claim succeeds

  shown = previews.shown_in(db, tag, message_ids)
  Cell {
    tag,
    shown_in: languages.named(db, shown).name,
    is_original: shown == db.languages.original,
    lacks: coverage.lacking(db, tag, message_ids).size,
  }
}

// ## The rule, for claims

spec fn is_top(db: State, top: [Wanted]) -> Bool {
  are_holdups(db, top) and is_in_order(top) and top.size <= 8 and every tag: Text {
    // A translation that holds back a screen is left out only for eight that hold back as many.
    every id: Text {
      if is_holdup(db, tag, id) and not lists(top, tag, id) {
        top.size == 8 and every it in top { it.gap.holds_back >= screens_with(db, id) }
      }
    }
  }
}

spec fn is_holdup(db: State, tag: Str, message_id: Str) -> Bool {
  db.languages.has(tag) and is_lacking(db, tag, message_id) and screens_with(db, message_id) > 0
}

spec fn are_holdups(db: State, wanted: [Wanted]) -> Bool {
  wanted.all_distinct(it => (it.language.tag, it.gap.message_id)) and every it in wanted {
    is_holdup(db, it.language.tag, it.gap.message_id) and is_accurate(db, it)
  }
}

spec fn lists(wanted: [Wanted], tag: Str, message_id: Str) -> Bool {
  any it in wanted { it.language.tag == tag and it.gap.message_id == message_id }
}
