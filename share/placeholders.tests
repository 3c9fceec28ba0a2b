// Builds wording from parts, so that its placeholders are known without reading it.

table Name | text: Str {
  plain    | "name"
  number   | "0"
  accented | "prénom"
  joined   | "user.first_name"
  dashed   | "first-name"
  variable | "$count"
}

table Words | text: Str {
  one       | "ride"
  several   | " Hello, 世界! "
  empty     | `{}`
  braced    | `{two words}`
}

// What goes around a name as it's typed, and as it's listed.
table Style | before: Str | after: Str   | open: Str | close: Str {
  single    | `{`         | `}`          | `{`       | `}`
  spaced    | `{ `        | ` }`         | `{`       | `}`
  formatted | `{`         | `, number}`  | `{`       | `}`
  double    | `{{`        | `}}`         | `{{`      | `}}`
  both      | `{{ `       | `, number}}` | `{{`      | `}}`
}

table Stray | text: Str {
  nothing   | ""
  opening   | ` :-{ - `
  closing   | ` :-} `
}

type Part = words(Words) | placeholder(Name, Style) | plural(Name, List<Part>, List<Part>)

fn written(parts: [Part], edit used: List<Text>) -> Text {
  var text = ""
  for part in parts {
    match part {
      :words(words) => text += words.text
      :placeholder(name, style) => {
        used.push("{style.open}{name.text}{style.close}")
        text += "{style.before}{name.text}{style.after}"
      }
      :plural(name, one, other) => {
        used.push("\{{name.text}}")
        (first, second) = (written(one, edit used), written(other, edit used))
        text += "\{{name.text}, plural, one \{{first}} other \{{second}}}"
      }
    }
  }

  text
}

test "wording has just the placeholders that it was built from" (parts: List<(Stray, Part)>) {
  var wording = "", used = List<Text>()
  for (stray, part) in parts { wording += stray.text + written([part], edit used) }
  expect names(wording).sorted() == Set.of(used).into_list().sorted()
  expect pieces(wording).map(piece => piece.text).join("") == wording
}
