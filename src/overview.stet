// The state of the whole product: each language's totals, and a table of screens by language. The
// ranking beside them is in top_eight.stet.
import fields
import server/backend { User }
import ./access
import ./backlog { Wanted }
import ./coverage
import ./languages { Named }
import ./previews
import ./sample
import ./screens
import ./state { State }
import ./top_eight { Ranking }

pub data Progress { language: Named, whole_screens: Int, missing: Int, outdated: Int }

// One screen in one language, which `lacks` this many of its messages.
pub data Cell { tag: Text, shown_in: Text, is_original: Bool, lacks: Int }
pub data ScreenRow { key id: Text, name: Text, cells: List<Cell> }

pub ScreenRow is fields.Fields

// A screen with no messages has nothing to translate, so it isn't in `screens` or any count.
pub data Overview {
  may_load_sample: Bool,
  top: List<Wanted>,
  languages: List<Progress>,
  screens: List<ScreenRow>,
}

export query get(_: User, db: State) -> Overview {
  claim succeeds
  claim if succeeds { top_eight.is_top(db, result.top) }

  targets = languages.translated(db)
  rows = screens.links(db).filter_map(link => screen_row(db, link.id, targets))
  ranking = top_eight.rank(db)
  Overview {
    may_load_sample: sample.is_empty(db),
    top: ranking.top,
    languages: totals(db, targets, rows, ranking),
    screens: rows,
  }
}

// Each row has a cell for each of `targets`, in their order.
fn totals(db: State, targets: [Named], rows: [ScreenRow], ranking: Ranking) -> List<Progress> {
  var found = List<Progress>()
  for column, language in targets {
    lacking = ranking.queue_sizes.get(language.tag) else panic("every language has been ranked")
    missing = db.messages.size() - db.translations.count_under(language.tag)
    found.push(Progress {
      language,
      whole_screens: rows.count(row => row.cells[column].lacks == 0),
      missing,
      outdated: lacking - missing,
    })
  }

  found
}

fn screen_row(db: State, id: Str, targets: [Named]) -> ScreenRow? {
  claim succeeds == (db.screens.row(id) is not none)

  screen = access.screen(db, id)
  if screen.message_ids.is_empty() { return none }
  cells = targets.map(language => cell(db, language.tag, screen.message_ids))
  ScreenRow { id, name: screen.name, cells }
}

fn cell(db: State, tag: Str, message_ids: [Text]) -> Cell {
  claim succeeds

  shown = previews.shown_in(db, tag, message_ids)
  Cell {
    tag,
    shown_in: languages.named(db, shown).name,
    is_original: shown == db.languages.original,
    lacks: coverage.lacking(db, tag, message_ids).size,
  }
}
