fn refusal(file: [u8]) -> Text {
  _ = read("fr", file) catch problem { return problem.message }
  "accepted"
}

test "a file may have either separator, any line ending, and a byte order mark or none" {
  lines = [
    `"fr"|extra|original|extra|name`,
    `"a,b;c"|x| Pay |y|pay`,
    "",
    "||||",
    " | ",
    "||Hi||hello",
  ]
  file =
    Text(each("", "\u{feff}")) + lines.join(each("\n", "\r\n", "\r")).replace("|", each(",", ";"))
  expect read("fr", file + each("", "\n")) == [
    Row { number: 2, name: "pay", original: " Pay ", translation: "a,b;c", saved: "" },
    Row { number: 6, name: "hello", original: "Hi", translation: "", saved: "" },
  ]
}

test "the other separator is just wording, however much of it there is" {
  expect read("fr", "name;original;fr;a,b,c,d,e\nn;a,b,c;c,d,e;")[0].translation == "c,d,e"
  expect read("fr", "name,original,fr,a;b;c;d;e\nn,a;b;c,c;d;e,")[0].translation == "c;d;e"
}

test "a header has to have each needed column once" {
  expect refusal(each("", "\u{feff}", "\n,,\n")) == "The file is empty."
  expect refusal(each("original,fr", `"a";"b"`, "name\toriginal\tfr"))
    == "The header, in row 1, has no “name” column."
  expect refusal("name;fr") == "The header, in row 1, has no “original” column."
  expect refusal("name,original,fr-CA") == "The header, in row 1, has no “fr” column."
  repeated = each("name", "original", "fr", "saved")
  expect refusal("name,original,fr,saved,{repeated}")
    == "The header, in row 1, has more than one “{repeated}” column."
  expect read("fr", "name,original,fr").is_empty()
}

// Row 2 has two lines, and row 3 is empty.
const three_rows = "name,original,fr\npay,\"Pay\nnow\",\n\n"

test "a refusal names the row that a spreadsheet shows" {
  mistakes: [(Str, Str)] = [
    ("a,\"A,b\nc,C,d\n", "a quote isn't closed"),
    (`a,A,5" disk`, "an unquoted cell contains a quote"),
    (`a,A,"Hi" there`, "there's text after a cell's closing quote"),
    ("a,A,Salut, toi", "it has 4 cells, and the header has 3"),
    ("a", "it has 1 cell, and the header has 3"),
  ]

  for (row, reason) in mistakes {
    expect refusal(three_rows + row) == "Row 4 isn't well-formed CSV: {reason}."
  }

  expect refusal(three_rows + "pay,Pay,Payer") == "Row 4 repeats the name “pay” from row 2."
  expect refusal(three_rows + ",A,a\n,B,b") == "accepted"
}

test "a file that isn't UTF-8 is refused at its first bad row" {
  advice = "isn't in UTF-8. Save the file as “CSV UTF-8”, and try again."
  accent: [u8] = [0xe9]
  expect refusal(concat([three_rows, each("", "a,A,", "a,A,\"b\n"), accent, "\nb,B,", accent]))
    == "Row 4 {advice}"
  expect refusal(concat([three_rows.replace("\n", "\r"), accent])) == "Row 4 {advice}"
  expect refusal([0xff, 0xfe, 'n', 0]) == "Row 1 {advice}"
}

test "a sign is marked even before an amount" {
  original = Text(each("-5 €", "+€5", "+,"))
  line = Line { name: "a1", original, translation: "", saved: "Step 1", note: "", screens: [] }
  expect csv.rows(write("fr", [line]), ',')[1] == ["a1", "'{original}", "", "Step 1", "", ""]
}

test "an apostrophe that can't be a mark stays as it was typed" {
  typed = Text(each("'s ochtends", "'s ochtends om 8 uur", "'Stap 1' is klaar", "'", "''"))
  expect read("nl", "name,original,nl\na,A,{typed}")[0].translation == typed
}

// Wording is built from these, since random text seldom has a formula or a mark.
table Part        | text: Str {
  equals          | "="
  plus            | "+"
  minus           | "-"
  at              | "@"
  mark            | "'"
  quote           | "\""
  comma           | ","
  semicolon       | ";"
  space           | " "
  tab             | "\t"
  line_feed       | "\n"
  carriage_return | "\r"
  euro            | "€"
  digits          | "007"
  word            | "مرحبا"
  byte_order_mark | "\u{feff}"
}

fn wording(parts: [Part]) -> Text { parts.map(part => Text(part.text)).join("") }

test "no cell begins a formula, and each comes back exactly, with LF for its line breaks" (
  drawn: List<(List<Part>, List<Part>)>,
) {
  var lines = List<Line>(), rows = List<Row>()
  for i, (first, second) in drawn {
    (name, original, translation) = ("-{i}", wording(first), wording(second))
    saved = translation + original
    lines.push(Line { name, original, translation, saved, note: original, screens: [translation] })
    rows.push(Row {
      number: i + 2,
      name,
      original: with_lf(original),
      translation: with_lf(translation),
      saved: with_lf(saved),
    })
  }

  file = write("fr", lines)
  expect read("fr", file) == rows
  for cells in csv.rows(file, ',') {
    expect cells.all(cell => cell.is_empty() or cell[0] is not '=' | '+' | '-' | '@' | '\t' | '\r')
  }
}
