// Finding and replacing a term, and what that would change, for its translator to save or cancel.
import router
import extra/data_table
import widgets/toasts
import ../../src/languages
import ../../src/replacing { Found, Terms }
import ./layout { Field, Shell }
import ./parts { Words, direction }

// This doesn't follow other people's changes, so that a press saves just what was read.
// `refusals` is how many of its saves have been refused as stale.
data Listing { terms: Terms, rows: List<Found>, refusals: Int = 0 }

view ReplaceScreen(tag: Text) at "/translate/{tag}/replace" in Shell {
  live mine = await Server.languages.mine()
  live language = @mine.first_where(it => it.tag == tag)
  var terms = Terms { find: "", replacement: "" }
  var listing: Listing? = none

  fn list(asked: Terms, refusals: Int = 0) {
    rows = await Server.replacing.list(tag, asked)
    if asked == @terms { @listing = Listing { terms: asked, rows, refusals } }
  }

  action save(shown: Listing) {
    skip if running

    ready = shown.rows.filter(it => it.outcome is :ready).map(it => it.listed)
    await Server.replacing.save(tag, shown.terms, ready) catch refusal {
      if refusal.code != "stale_list" { fail refusal }
      await list(shown.terms, refusals: shown.refusals + 1)
      return
    }

    toasts.show("Changed {translations(ready.size)}.", kind: :success)
    close()
  }

  fn close() {
    @listing = none
    if router.segments().last() == "replace" { router.replace("/translate/{tag}") }
  }

  <title>"Find and replace"</title>
  if @language is some(it) {
    <h1>"Find and replace in {it.name}"</h1>
    <form
      on.input={@listing = none}
      on.submit={
        @listing = none
        await list(copy @terms)
      }
    >
      <div class="columns">
        <TermField
          label="Find"
          tag={tag}
          name="find"
          value={edit @terms.find}
          readonly={save.running}
          autofocus
        />
        <TermField
          label="Replace with"
          tag={tag}
          name="replacement"
          value={edit @terms.replacement}
          readonly={save.running}
        />
      </div>
      <small class="muted">
        "Capitals, accents and spaces count, and part of a word matches too."
      </small>
      <footer>
        <button class.primary={@listing is none} disabled={save.running}>"List the changes"</button>
        if @listing is none { <button type="button" on.click={close()}>"Cancel"</button> }
      </footer>
    </form>
  } else {
    <h1>"Find and replace"</h1>
    <p class="alert">
      "You don't translate this language. A developer can add you on the Languages page."
    </p>
  }
  if @listing is some(it) {
    <Changes
      tag={tag}
      listing={it}
      is_saving={save.running}
      key={it.refusals}
      on.save={save(it)}
      on.cancel={close()}
    />
  }
}

// A phone mustn't correct what's typed here, since it has to match exactly.
view TermField(label: Str, tag: Str, ...input) {
  <Field
    label={label}
    lang={tag}
    dir={direction(tag)}
    autocapitalize="off"
    autocorrect="off"
    autocomplete="off"
    spellcheck="false"
    ...
  />
}

view Changes(tag: Str, listing: Listing, is_saving: Bool, on.save, on.cancel) {
  live ready = listing.rows.count(it => it.outcome is :ready)

  // A double press would otherwise save a fresh list unread.
  var is_too_soon = listing.refusals > 0

  task allow_time_to_read {
    await sleep(1s)
    @is_too_soon = false
  }

  <section class="stack">
    <div class="stack" role="status" tabindex="-1" autofocus>
      if listing.refusals > 0 {
        <p class="alert warning">
          "Nothing was saved, since a translation changed after it was listed. Here is a fresh list."
        </p>
      }
      <p>{summary(@ready, listing.rows.size - @ready)}</p>
    </div>
    <div class="row">
      if @ready > 0 {
        <button
          class="primary"
          disabled={@is_too_soon}
          aria-busy={if is_saving { true }}
          on.click={on.save()}
        >
          "Change {translations(@ready)}"
        </button>
      }
      <button disabled={is_saving} on.click={on.cancel()}>"Cancel"</button>
    </div>
    if not listing.rows.is_empty() { <FoundRows tag={tag} rows={listing.rows}/> }
  </section>
}

fn translations(count: Int) -> Text { count.with_noun("translation", "translations") }

fn summary(ready: Int, skipped: Int) -> Text {
  if ready + skipped == 0 { return "No translation has that text." }
  changing = if ready == 0 {
    "There's nothing to save"
  } else {
    "{translations(ready)} would change"
  }

  if skipped == 0 { "{changing}." } else { "{changing}. {skipped.with_noun("is", "are")} skipped." }
}

// There's no search, which would look as if it chose the rows to change.
view FoundRows(tag: Str, rows: List<Found>) {
  live columns = [
    data_table.column("name", "Name", cell_class: "wrap"),
    data_table.column("listed.text", "Reads now", cell_class: "wrap"),
    data_table.column("would_read", "Would read", cell_class: "wrap"),
    data_table.column("outcome", "Outcome", filter: true, cell_class: "wrap"),
  ]
  live table = data_table.table(rows, it => it.listed.message_id, @columns)

  if rows.any(it => it.outcome is not :ready) {
    <div class="row"><data_table.Filter table={@table} field="outcome"/></div>
  }
  <data_table.Table table={@table} label="Translations that have the text">
    view cell(it, field) {
      match field {
        "name" => <a href="/translate/{tag}/{it.listed.message_id}"><code>{it.name}</code></a>
        "listed.text" => <Words text={it.listed.text} tag={tag}/>
        "would_read" => if it.would_read is some(text) {
          <Words text={text} tag={tag}/>
        } else {
          <em>"Too long to show"</em>
        }
        else => <span>
          match it.outcome {
            :ready => <span class="badge success">"Ready"</span>
            :skipped(reason) => { <span class="badge warning">"Skipped"</span> " {reason}" }
          }
        </span>
      }
    }
  </data_table.Table>
  <data_table.Footer table={@table}/>
}
