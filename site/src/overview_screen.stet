// The first page: what to translate next, and what each language's readers get today.
import icons { Icon }
import extra/data_table { DataTable }
import ../../src/account
import ../../src/backlog { Wanted }
import ../../src/overview { Cell, Overview, Progress }
import ./getting_started { GettingStarted }
import ./layout { Shell }
import ./parts { StatusBadge, effect_of }

view OverviewScreen() at "/" in Shell {
  live desk = await Server.overview.get()
  live is_developer = await Server.account.is_developer()

  <title>"Overview"</title>
  if @desk.screens.is_empty() or @desk.languages.is_empty() {
    <GettingStarted desk={@desk} is_developer={@is_developer}/>
  } else {
    <header>
      <hgroup>
        <h1>"Overview"</h1>
        <p>"A screen is shown in a language only once all of it has been translated."</p>
      </hgroup>
    </header>
    <Totals desk={@desk}/>
    <div class="columns">
      <section><h2>"Translate these first"</h2><Ranking top={@desk.top}/></section>
      <section>
        <h2>"Whole screens by language"</h2>
        <ul class="list progress">
          for it in @desk.languages key it.language.tag {
            <ProgressRow progress={it} screen_count={@desk.screens.size}/>
          }
        </ul>
      </section>
    </div>
    <section><h2>"What readers see"</h2><CoverageTable desk={@desk}/></section>
  }
}

view Totals(desk: Overview) {
  live finished = desk.screens.count(screen => screen.cells.all(cell => cell.lacks == 0))
  live whole = desk.languages.sum(it => it.whole_screens)

  <dl class="stats">
    <div>
      <dt>"Previews in their own language"</dt>
      <dd>"{@whole} of {desk.screens.size * desk.languages.size}"</dd>
    </div>
    <div><dt>"Screens whole everywhere"</dt><dd>"{@finished} of {desk.screens.size}"</dd></div>
    <div><dt>"Missing translations"</dt><dd>"{desk.languages.sum(it => it.missing)}"</dd></div>
    <div><dt>"Outdated by a rewrite"</dt><dd>"{desk.languages.sum(it => it.outdated)}"</dd></div>
  </dl>
}

view Ranking(top: [Wanted]) {
  live most = top.first()?.gap.holds_back else 1

  if top.is_empty() { <p class="empty">"Nothing is holding a screen back."</p> }
  <ol class="list ranking">
    for i, it in top key "{it.language.tag} {it.gap.message_id}" {
      <li>
        <span class="place">"{i + 1}"</span>
        <a class="two-lines" href="/translate/{it.language.tag}/{it.gap.message_id}">
          <strong>{it.original}</strong>
          <small>
            {it.language.name}
            if it.status is :outdated { " " <StatusBadge status={it.status}/> }
          </small>
        </a>
        <span class="effect">
          <span class="bar" style.width="{100 * it.gap.holds_back / @most}%">
            <span style.width="{100 * it.gap.completes / it.gap.holds_back}%"></span>
          </span>
          <small class="muted">{effect_of(it.gap)}</small>
        </span>
      </li>
    }
  </ol>
}

view ProgressRow(progress: Progress, screen_count: Int) {
  <li>
    <a class="two-lines" href="/translate/{progress.language.tag}">
      <strong>{progress.language.name}</strong>
      <small>"{progress.missing} missing, {progress.outdated} outdated"</small>
    </a>
    <span class="effect">
      <span class="bar track">
        <span style.width="{100 * progress.whole_screens / screen_count}%"></span>
      </span>
      <small class="muted">"{progress.whole_screens} of {screen_count}"</small>
    </span>
  </li>
}

view CoverageTable(desk: Overview) {
  live columns = [data_table.column("name", "Screen")] + desk.languages.map(
    it => data_table.column(it.language.tag, it.language.name, has_data: false)
  )
  live table = data_table.table(desk.screens, screen => screen.id, @columns)

  <DataTable table={@table} label="What readers see" class="pin-first" cards={false}>
    view cell(screen, field) {
      match screen.cells.first_where(it => it.tag == field) {
        some(found) => <CoverageCell screen_id={screen.id} cell={found}/>
        none => <a href="/screens/{screen.id}">{screen.name}</a>
      }
    }
  </DataTable>
}

view CoverageCell(screen_id: Str, cell: Cell) {
  <a
    class="cell"
    class.whole={cell.lacks == 0}
    class.untranslated={cell.is_original}
    href="/screens/{screen_id}?language={cell.tag}"
  >
    if cell.lacks == 0 {
      "Whole" <Icon name={icons.check}/>
    } else {
      "{cell.shown_in} " <small>"{cell.lacks} to go"</small>
    }
  </a>
}
