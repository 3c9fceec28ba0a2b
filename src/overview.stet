// The state of the whole product, across its languages.
import fields
import server/backend { User }
import ./access
import ./backlog { Wanted }
import ./coverage
import ./languages { Named }
import ./previews
import ./sample
import ./screens
import ./state { State }

const top_count = 8

pub data Progress { language: Named, whole_screens: Int, missing: Int, outdated: Int }

// One screen in one language, which `lacks` this many of its messages.
pub data Cell { tag: Text, shown_in: Text, is_original: Bool, lacks: Int }
pub data ScreenRow { key id: Text, name: Text, cells: List<Cell> }

pub ScreenRow is fields.Fields

// A screen with no messages has nothing to translate, so it isn't in `screens` or any count.
pub data Overview {
  may_load_sample: Bool,
  top: List<Wanted>,
  languages: List<Progress>,
  screens: List<ScreenRow>,
}

export query get(_: User, db: State) -> Overview {
  targets = languages.translated(db)
  rows = screens.links(db).filter_map(link => screen_row(db, link.id, targets))
  var top = List<Wanted>(), progress = List<Progress>()
  for column, language in targets {
    wanted = backlog.wanted(db, language)
    top.extend(wanted.filter(it => it.gap.holds_back > 0))
    progress.push(Progress {
      language,
      whole_screens: rows.count(row => row.cells[column].lacks == 0),
      missing: wanted.count(it => it.status is :missing),
      outdated: wanted.count(it => it.status is :outdated),
    })
  }

  top.sort_by(it => it.gap.rank())
  top.truncate(top_count)
  Overview { may_load_sample: sample.is_empty(db), top, languages: progress, screens: rows }
}

fn screen_row(db: State, id: Str, targets: [Named]) -> ScreenRow? {
  screen = access.screen(db, id)
  if screen.message_ids.is_empty() { return none }
  cells = targets.map(language => cell(db, language.tag, screen.message_ids))
  ScreenRow { id, name: screen.name, cells }
}

fn cell(db: State, tag: Str, message_ids: [Text]) -> Cell {
  shown = previews.shown_in(db, tag, message_ids)
  Cell {
    tag,
    shown_in: languages.named(db, shown).name,
    is_original: shown == db.languages.original,
    lacks: coverage.lacking(db, tag, message_ids).size,
  }
}
