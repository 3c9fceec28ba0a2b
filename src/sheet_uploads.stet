// A language coming back from a spreadsheet. The server keeps nothing until the save.
import calls { Upload }
import fields
import server/backend { Request, Tx, User }
import ../share/sheet_limits { max_file_bytes }
import ./access
import ./coverage
import ./languages { Named }
import ./sheet_format { Row }
import ./state { State, Translation, Wording, database }
import ./verdicts { Verdict, is_first_fit }

pub data Judged { row: Row, verdict: Verdict, message_id: Text? }

pub Judged is fields.Fields

// `completes` is how many more screens the ready rows would make whole.
pub data Review { language: Named, original_tag: Text, rows: List<Judged>, completes: Int }

// This only reads, but a query can't take a file.
export mutation review(
  user: User,
  request: Request,
  tag: Text,
  file: Upload<max_file_bytes>,
) -> Review {
  safe to repeat

  database.read(request, db => {
    access.check_translates(db, user.id, tag)
    review_rows(db, tag, sheet_format.read(tag, file.bytes))
  })
}

fn review_rows(db: State, tag: Str, rows: [Row]) -> Review {
  claim if succeeds { result.rows.map(it => it.row) == rows }
  claim if succeeds {
    every it in result.rows { is_first_fit(db, tag, it.row, it.verdict) }
  }

  judged = rows.map(row => Judged {
    row,
    verdict: verdicts.judge(db, tag, row),
    message_id: verdicts.message_id(db, row.name),
  })

  ready_ids =
    Set.of(judged.filter_map(it => if it.verdict is :ready { it.message_id } else { none }))
  Review {
    language: languages.named(db, tag),
    original_tag: db.languages.original,
    rows: judged,
    completes: db.screens.all().values().count(screen => {
      lacking = coverage.lacking(db, tag, screen.message_ids)
      not lacking.is_empty() and lacking.all(id => ready_ids.has(id))
    }),
  }
}

// `rows` are those that a review showed as ready. They come from the browser, and the desk may have
// changed since, so each is judged again.
export mutation save(edit db: State, edit tx: Tx, tag: Text, rows: List<Row>) {
  claim succeeds == is_good_save(old db, old tx.user_id, tag, rows)

  // Each is saved as it's written, under the uploader's name, and for the original in its own row.
  claim if succeeds {
    every row in rows { is_saved(old db, db, tag, row, old tx.user_id) }
  }

  // Nobody loses a translation that the file didn't have as saved, and nothing else changes.
  claim replaces_only_saved(old db, db, tag, rows)
  claim identical(db, State { ..old db, translations: db.translations })

  access.check_translates(db, tx.user_id, tag)
  sheet_format.check_names_differ(rows)
  if not rows.all(row => verdicts.judge(db, tag, row) is :ready) {
    fail calls.invalid("The desk has changed since this review, so nothing was saved.")
      .with_code("stale_review")
  }

  for row in rows {
    message_id = verdicts.message_id(db, row.name) else panic("a ready row has a message")
    db.translations.put((tag, message_id), Translation {
      text: Wording.of(row.translation) else panic("a ready row has wording"),
      source: row.original,
      author_id: tx.user_id,
      saved_at: tx.now,
    })
  }
}

// ## The rules, for claims

spec fn is_good_save(db: State, user_id: Str, tag: Str, rows: [Row]) -> Bool {
  db.languages.has(tag)
    and db.translates(user_id, tag)
    and sheet_format.names_differ(rows)
    and every row in rows { is_first_fit(db, tag, row, :ready) }
}

spec fn is_saved(was: State, db: State, tag: Str, row: Row, author_id: Str) -> Bool {
  verdicts.message_id(was, row.name) is some(id)
    and db.translations.row((tag, id)) is some(saved)
    and saved.text == row.translation
    and saved.source == row.original
    and saved.author_id == author_id
}

spec fn replaces_only_saved(was: State, db: State, tag: Str, rows: [Row]) -> Bool {
  every key: (Text, Text) {
    (name, held) = (was.messages.row(key.1)?.name, was.translations.row(key)?.text else "")
    identical(db.translations.row(key), was.translations.row(key))
      or (key.0 == tag and any row in rows { name == row.name and held == row.saved })
  }
}
