// A language coming back from a spreadsheet. A review saves nothing, and the server doesn't keep
// it.
import calls { Upload }
import server/backend { Request, User }
import ./access
import ./coverage { is_covered }
import ./languages { Named }
import ./sheet_format { Row }
import ./state { State, database }
import ./verdicts { Verdict, is_first_fit }

// An upload has to have a limit, and this is twice what has to work.
pub const max_file_bytes = 10_000_000

pub data Judged { row: Row, verdict: Verdict, message_id: Text? }

// `completes` is how many more screens the ready rows would make whole.
pub data Review { language: Named, original_tag: Text, rows: List<Judged>, completes: Int }

// This only reads, but a query can't take a file.
export mutation review(
  user: User,
  request: Request,
  tag: Text,
  file: Upload<max_file_bytes>,
) -> Review {
  safe to repeat

  database.read(request, db => {
    access.check_translates(db, user.id, tag)
    review_rows(db, tag, sheet_format.read(tag, file.bytes))
  })
}

fn review_rows(db: State, tag: Str, rows: [Row]) -> Review {
  claim if succeeds { result.rows.map(it => it.row) == rows }
  claim if succeeds {
    every it in result.rows { is_first_fit(db, tag, it.row, it.verdict) }
  }

  judged = rows.map(row => Judged {
    row,
    verdict: verdicts.judge(db, tag, row),
    message_id: verdicts.message_id(db, row.name),
  })

  ready_ids =
    Set.of(judged.filter_map(it => if it.verdict is :ready { it.message_id } else { none }))
  Review {
    language: languages.named(db, tag),
    original_tag: db.languages.original,
    rows: judged,
    completes: db.screens.all().values().count(screen => {
      lacking = coverage.lacking(db, tag, screen.message_ids)
      not lacking.is_empty() and lacking.all(id => ready_ids.has(id))
    }),
  }
}
