// The counts and the rows of an upload's review.
import extra/data_table { DataTable }
import ../../src/sheet_uploads { Judged, Review }
import ../../src/verdicts { Verdict }
import ./parts { Words }

// A verdict without its details, in the order that they're counted in.
table Kind  | title: Str {
  ready     | "Ready"
  unchanged | "Unchanged"
  blank     | "Blank"
  unknown   | "Unknown"
  rewritten | "Rewritten"
  conflict  | "Conflict"
  invalid   | "Invalid"
}

table kind_of(verdict: Verdict) -> Kind {
  :ready        => :ready
  :unchanged    => :unchanged
  :blank        => :blank
  :unknown      => :unknown
  :rewritten(_) => :rewritten
  :conflict(_)  => :conflict
  :invalid(_)   => :invalid
}

pub view VerdictCounts(review: Review) {
  <dl class="stats">
    for kind in Kind.all {
      count = review.rows.count(it => kind_of(it.verdict) == kind)
      <div><dt>{kind.title}</dt><dd>{count.with_commas()}</dd></div>
    }
  </dl>
}

pub view ReadyRows(review: Review, rows: List<Judged>) {
  live columns = [
    data_table.column("row.name", "Name", cell_class: "wrap"),
    data_table.column("row.number", "Row"),
    data_table.column("row.original", "Original", cell_class: "wrap"),
    data_table.column("row.translation", "New translation", cell_class: "wrap"),
    data_table.column("row.saved", "Replaces", cell_class: "wrap"),
  ]
  live table = data_table.table(rows, it => "{it.row.number}", @columns)

  <section id="ready" class="stack">
    <h2>"Ready to save"</h2>
    <DataTable table={@table} label="Ready to save">
      view cell(it, field) {
        match field {
          "row.name" => <code>{it.row.name}</code>
          "row.number" => "{it.row.number}"
          "row.original" => <Words text={it.row.original} tag={review.original_tag}/>
          "row.translation" => <Words text={it.row.translation} tag={review.language.tag}/>
          else => if not it.row.saved.is_empty() {
            <Words text={it.row.saved} tag={review.language.tag}/>
          }
        }
      }
    </DataTable>
  </section>
}

pub view ProblemRows(review: Review, rows: List<Judged>) {
  live columns = [
    data_table.column("row.name", "Name", cell_class: "wrap"),
    data_table.column("row.number", "Row"),
    data_table.column("verdict", "Problem"),
    data_table.column("details", "Details", cell_class: "wrap", has_data: false),
  ]
  live table = data_table.table(rows, it => "{it.row.number}", @columns)

  <section id="problems" class="stack">
    <h2>"Won't be saved"</h2>
    <DataTable table={@table} label="Won't be saved">
      view cell(it, field) {
        match field {
          "row.name" => if it.message_id is some(id) {
            <a href="/translate/{review.language.tag}/{id}"><code>{it.row.name}</code></a>
          } else {
            <code>{it.row.name}</code>
          }
          "row.number" => "{it.row.number}"
          "verdict" => <span class="badge warning">{kind_of(it.verdict).title}</span>
          else => <Problem
            judged={it}
            tag={review.language.tag}
            original_tag={review.original_tag}
          />
        }
      }
    </DataTable>
  </section>
}

view Problem(judged: Judged, tag: Str, original_tag: Str) {
  match judged.verdict {
    :unknown => "No message has this name."
    :rewritten(original) => <Both
      on_desk={original}
      in_file={judged.row.original}
      tag={original_tag}
    />
    :conflict(held) => <div>
      <Both on_desk={held} in_file={judged.row.translation} tag={tag}/>
      <small class="muted">
        if judged.row.saved.is_empty() {
          "The file has nothing under “saved”."
        } else {
          "Under “saved”, the file has " <q><Words text={judged.row.saved} tag={tag}/></q> "."
        }
      </small>
    </div>
    :invalid(reason) => "{reason}"
    :blank | :unchanged | :ready => {}
  }
}

view Both(on_desk: Str, in_file: Str, tag: Str) {
  <dl class="both">
    <div>
      <dt>"On the desk"</dt>
      <dd>
        if on_desk.is_empty() {
          <em>"No translation"</em>
        } else {
          <Words text={on_desk} tag={tag}/>
        }
      </dd>
    </div>
    <div><dt>"In your file"</dt><dd><Words text={in_file} tag={tag}/></dd></div>
  </dl>
}
