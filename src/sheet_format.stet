// The CSV file in which a language goes out and comes back.
import csv

// One message in a download. `translation` is the cell to fill in, and `saved` is what the desk
// holds, even if that's outdated.
pub data Line {
  name: Text,
  original: Text,
  translation: Text,
  saved: Text,
  note: Text,
  screens: List<Text>,
}

pub fn write(tag: Str, lines: [Line]) -> Text {
  header: List<Text> = ["name", "original", tag, "saved", "note", "screens"]

  // As :words, 007 is marked too. A spreadsheet would otherwise save it as 7.
  var sheet = csv.Writer.for_people(',', List.filled(header.size, csv.ColumnFormat.words))
  sheet.write_row(header)
  for it in lines {
    sheet.write_row([it.name, it.original, it.translation, it.saved, it.note, it.screens.join(", ")])
  }

  "\u{feff}{sheet.take_text()}"
}
