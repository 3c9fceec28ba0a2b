// Finding and replacing a term, and what that would change, for its translator to save or cancel.
import extra/data_table
import widgets/toasts
import ../../src/languages
import ../../src/replacing { Found, Terms }
import ./layout { Field, Shell }
import ./parts { Words, direction }
import ./proposals { Proposal, ProposalView, back_to_workbench, translations }

data Listing { terms: Terms, rows: List<Found> }

view ReplaceScreen(tag: Text) at "/translate/{tag}/replace" in Shell {
  live mine = await Server.languages.mine()
  live language = @mine.first_where(it => it.tag == tag)
  var terms = Terms { find: "", replacement: "" }
  var proposal: Proposal<Listing>? = none

  // `stale` is the proposal that was just refused, if any was.
  fn list(asked: Terms, stale: read Proposal<Listing>? = none) {
    listing = Listing { terms: asked, rows: await Server.replacing.list(tag, asked) }
    if asked != @terms { return }
    @proposal = stale?.after_refusal(listing) else Proposal { contents: listing }
  }

  action save(shown: Proposal<Listing>) {
    skip if running

    ready = shown.contents.rows.filter(it => it.outcome is :ready).map(it => it.listed)
    await Server.replacing.save(tag, shown.contents.terms, ready) catch refusal {
      if refusal.code != "stale_list" { fail refusal }
      await list(shown.contents.terms, stale: shown)
      return
    }

    toasts.show("Changed {translations(ready.size)}.", kind: :success)
    close()
  }

  fn close() {
    @proposal = none
    back_to_workbench(tag, "replace")
  }

  <title>"Find and replace"</title>
  if @language is some(it) {
    <h1>"Find and replace in {it.name}"</h1>
    <form
      on.input={@proposal = none}
      on.submit={
        @proposal = none
        await list(copy @terms)
      }
    >
      <div class="columns">
        <TermField
          label="Find"
          tag={tag}
          name="find"
          value={edit @terms.find}
          readonly={save.running}
          autofocus
        />
        <TermField
          label="Replace with"
          tag={tag}
          name="replacement"
          value={edit @terms.replacement}
          readonly={save.running}
        />
      </div>
      <small class="muted">
        "Capitals, accents and spaces count, and part of a word matches too."
      </small>
      <footer>
        <button class.primary={@proposal is none} disabled={save.running}>
          "List the changes"
        </button>
        if @proposal is none { <button type="button" on.click={close()}>"Cancel"</button> }
      </footer>
    </form>
  } else {
    <h1>"Find and replace"</h1>
    <p class="alert">
      "You don't translate this language. A developer can add you on the Languages page."
    </p>
  }
  if @proposal is some(it) {
    <Changes
      tag={tag}
      proposal={it}
      is_saving={save.running}
      on.save={save(it)}
      on.cancel={close()}
    />
  }
}

// A phone mustn't correct what's typed here, since it has to match exactly.
view TermField(label: Str, tag: Str, ...input) {
  <Field
    label={label}
    lang={tag}
    dir={direction(tag)}
    autocapitalize="off"
    autocorrect="off"
    autocomplete="off"
    spellcheck="false"
    ...
  />
}

view Changes(tag: Str, proposal: Proposal<Listing>, is_saving: Bool, on.save, on.cancel) {
  live rows = proposal.contents.rows
  live ready = @rows.count(it => it.outcome is :ready)

  <section class="stack">
    <ProposalView
      proposal={proposal}
      verb="Change"
      ready={@ready}
      is_saving={is_saving}
      on.save={on.save()}
      on.cancel={on.cancel()}
    >
      view summary() {
        <div class="stack" role="status" tabindex="-1" autofocus>
          if proposal.follows_refusal() {
            <p class="alert warning">
              "Nothing was saved, since a translation changed after it was listed. Here is a fresh list."
            </p>
          }
          <p>{effect(@ready, @rows.size - @ready)}</p>
        </div>
      }
      if not @rows.is_empty() { <FoundRows tag={tag} rows={@rows}/> }
    </ProposalView>
  </section>
}

fn effect(ready: Int, skipped: Int) -> Text {
  if ready + skipped == 0 { return "No translation has that text." }
  changing = if ready == 0 {
    "There's nothing to save"
  } else {
    "{translations(ready)} would change"
  }

  if skipped == 0 { "{changing}." } else { "{changing}. {skipped.with_noun("is", "are")} skipped." }
}

// There's no search, which would look as if it chose the rows to change.
view FoundRows(tag: Str, rows: List<Found>) {
  live columns = [
    data_table.column("name", "Name", cell_class: "wrap"),
    data_table.column("listed.text", "Reads now", cell_class: "wrap"),
    data_table.column("would_read", "Would read", cell_class: "wrap"),
    data_table.column("outcome", "Outcome", filter: true, cell_class: "wrap"),
  ]
  live table = data_table.table(rows, it => it.listed.message_id, @columns)

  if rows.any(it => it.outcome is not :ready) {
    <div class="row"><data_table.Filter table={@table} field="outcome"/></div>
  }
  <data_table.Table table={@table} label="Translations that have the text">
    view cell(it, field) {
      match field {
        "name" => <a href="/translate/{tag}/{it.listed.message_id}"><code>{it.name}</code></a>
        "listed.text" => <Words text={it.listed.text} tag={tag}/>
        "would_read" => if it.would_read is some(text) {
          <Words text={text} tag={tag}/>
        } else {
          <em>"Too long to show"</em>
        }
        else => <span>
          match it.outcome {
            :ready => <span class="badge success">"Ready"</span>
            :skipped(reason) => { <span class="badge warning">"Skipped"</span> " {reason}" }
          }
        </span>
      }
    }
  </data_table.Table>
  <data_table.Footer table={@table}/>
}
