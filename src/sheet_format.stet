// The CSV file in which a language goes out and comes back.
import calls { CallError }
import csv { ColumnFormat }
import unicode
import ../share/line_breaks { with_lf }

// One message in a download. `translation` is the cell to fill in, and `saved` is what the desk
// holds, even if that's outdated.
pub data Line {
  name: Text,
  original: Text,
  translation: Text,
  saved: Text,
  note: Text,
  screens: List<Text>,
}

pub fn write(tag: Str, lines: [Line]) -> Text {
  var file = "\u{feff}" + marked_row(["name", "original", tag, "saved", "note", "screens"])
  for it in lines {
    screens = it.screens.join(", ")
    file += marked_row([it.name, it.original, it.translation, it.saved, it.note, screens])
  }

  file
}

// One row of an upload. `number` is the one that a spreadsheet shows beside it.
pub data Row { number: Int, name: Text, original: Text, translation: Text, saved: Text }

// Refuses the whole file, or gives each row that isn't empty, without the marks that `write` adds,
// and with LF for every line break.
pub fn read(tag: Str, file: [u8]) -> List<Row> {
  text = with_lf(file.utf8() else fail not_utf8(file))
  var reader = csv.reader(text, separator_of(tag, text))
  header = next_cells(edit reader) else fail calls.invalid("The file is empty.")
  columns = find_columns(tag, header, reader.row_number)

  var rows = List<Row>()
  while next_cells(edit reader) is some(cells) {
    number = reader.row_number

    // A stray separator, or a file that was cut off, would otherwise shorten a translation.
    if cells.size != header.size {
      count = cells.size.with_noun("cell", "cells")
      fail malformed(number, "it has {count}, and the header has {header.size}")
    }

    rows.push(Row {
      number,
      name: cells[columns.name],
      original: cells[columns.original],
      translation: cells[columns.translation],
      saved: if columns.saved is some(at) { cells[at] } else { "" },
    })
  }

  check_names_differ(rows)
  rows
}

// A row with no name doesn't repeat one.
pub fn check_names_differ(rows: [Row]) {
  claim succeeds == names_differ(rows)

  var numbers = Map<Text, Int>()
  for at, row in rows {
    invariant every name: Text {
      numbers.has(name) == any done in 0..at { rows[done].name == name }
    }

    invariant names_differ(rows[..at])

    if not row.name.is_empty() and numbers.get(row.name) is some(earlier) {
      fail calls.invalid("Row {row.number} repeats the name “{row.name}” from row {earlier}.")
    }

    numbers[row.name] = row.number
  }
}

pub spec fn names_differ(rows: [Row]) -> Bool {
  every later in 0..rows.size {
    every earlier in 0..later {
      rows[later].name.is_empty() or rows[later].name != rows[earlier].name
    }
  }
}

fn not_utf8(file: [u8]) -> CallError {
  bad_at = file.find_invalid_utf8() else panic("the file isn't UTF-8")
  var number = 1, is_quoted = false
  for byte in with_lf(file[..bad_at].utf8_lossy()).bytes {
    if byte == '"' { is_quoted = not is_quoted }
    if byte == '\n' and not is_quoted { number += 1 }
  }

  calls.invalid("Row {number} isn't in UTF-8. Save the file as “CSV UTF-8”, and try again.")
}

// This goes by the header alone, since wording may have any number of either.
fn separator_of(tag: Str, text: Str) -> csv.Separator {
  if header_fit(tag, text, ';') > header_fit(tag, text, ',') { ';' } else { ',' }
}

// How many of the needed columns the header has if it's split this way, or -1 if it can't be.
fn header_fit(tag: Str, text: Str, separator: csv.Separator) -> Int {
  var reader = csv.reader(text, separator)
  header = (next_cells(edit reader) catch _ { return -1 }) else return 0
  header.count(title => title == "name" or title == "original" or title == tag)
}

// Skips empty rows.
fn next_cells(edit reader: csv.Reader) -> List<Text>? {
  loop {
    has_row = reader.next() catch problem {
      fail malformed(reader.row_number, "{problem.kind.message()}")
    }

    if not has_row { return none }
    if reader.row.any(cell => not unicode.trim(cell).is_empty()) {
      return reader.row.map(cell => unmarked(cell))
    }
  }
}

fn malformed(number: Int, reason: Str) -> CallError {
  calls.invalid("Row {number} isn't well-formed CSV: {reason}.")
}

type Columns { name: Size, original: Size, translation: Size, saved: Size? }

fn find_columns(tag: Str, header: [Text], number: Int) -> Columns {
  Columns {
    name: needed_column(header, number, "name"),
    original: needed_column(header, number, "original"),
    translation: needed_column(header, number, tag),
    saved: column(header, number, "saved"),
  }
}

fn needed_column(header: [Text], number: Int, title: Str) -> Size {
  column(header, number, title)
    else fail calls.invalid("The header, in row {number}, has no “{title}” column.")
}

fn column(header: [Text], number: Int, title: Str) -> Size? {
  if header.count(it => it == title) > 1 {
    fail calls.invalid("The header, in row {number}, has more than one “{title}” column.")
  }

  header.find(title)
}

// ## Marks
// A ' goes before whatever a spreadsheet would run, or would change as it changes 007 to 7.

fn marked_row(cells: [Text]) -> Text {
  row_for_people(cells.map(cell => if has_missed_sign(cell) { "'{cell}" } else { cell }))
}

fn unmarked(cell: Str) -> Text {
  plain = csv.unescape_formula(cell)
  if not cell.starts_with("'") { return plain }
  if has_missed_sign(plain) and plain.strip_prefix("'") is some(rest) { return rest }

  // csv takes a ' off any cell with a digit, but in "'s ochtends om 8 uur" it's no mark of ours.
  if csv_marks(plain) { plain } else { "'{plain}" }
}

// :words would leave -5 € bare, and :codes would mark any wording that has a digit.
fn row_for_people(cells: [Text]) -> Text {
  formats = cells.map(cell => if has_sign(cell) { ColumnFormat.codes } else { ColumnFormat.words })
  var sheet = csv.Writer.for_people(',', formats)
  sheet.write_row(cells)
  sheet.take_text()
}

// Even :codes leaves a few signs bare, as in +€.
fn has_missed_sign(cell: Str) -> Bool {
  rest = cell[cell.bytes.skip(0, apostrophe)..]
  has_sign(rest) and not csv_marks(rest)
}

const apostrophe = ascii_set("'")

fn has_sign(cell: Str) -> Bool { cell.starts_with("-") or cell.starts_with("+") }

// Whether csv writes it with a ' in front.
fn csv_marks(cell: Str) -> Bool {
  written = row_for_people([cell])
  written.starts_with("'") or written.starts_with(`"'`)
}
