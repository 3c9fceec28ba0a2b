// Builds wording from parts, so that its placeholders are known without reading it.

table Name | text: Str {
  plain    | "name"
  number   | "0"
  accented | "prénom"
  joined   | "user.first_name"
  dashed   | "first-name"
  variable | "$count"
}

table Words | text: Str {
  one       | "ride"
  several   | " Hello, 世界! "
  empty     | `{}`
  braced    | `{two words}`
}

// What goes around a name as it's typed, and as it's listed.
table Style | before: Str | after: Str   | open: Str | close: Str {
  single    | `{`         | `}`          | `{`       | `}`
  spaced    | `{ `        | ` }`         | `{`       | `}`
  formatted | `{`         | `, number}`  | `{`       | `}`
  double    | `{{`        | `}}`         | `{{`      | `}}`
  both      | `{{ `       | `, number}}` | `{{`      | `}}`
}

table Stray | text: Str {
  nothing   | ""
  opening   | ` :-{ - `
  closing   | ` :-} `
}

type Part = words(Words) | placeholder(Name, Style) | plural(Name, List<Part>, List<Part>)

fn written(parts: [Part], edit used: List<Text>) -> Text {
  var text = ""
  for part in parts {
    match part {
      :words(words) => text += words.text
      :placeholder(name, style) => {
        used.push("{style.open}{name.text}{style.close}")
        text += "{style.before}{name.text}{style.after}"
      }
      :plural(name, one, other) => {
        used.push("\{{name.text}}")
        (first, second) = (written(one, edit used), written(other, edit used))
        text += "\{{name.text}, plural, one \{{first}} other \{{second}}}"
      }
    }
  }

  text
}

test "wording has just the placeholders that it was built from" (parts: List<(Stray, Part)>) {
  var wording = "", used = List<Text>()
  for (stray, part) in parts { wording += stray.text + written([part], edit used) }
  expect names(wording).sorted() == Set.of(used).into_list().sorted()
  expect pieces(wording).map(piece => piece.text).join("") == wording
}

// ## Fixed parts

table Format | text: Str {
  string     | "%s"
  whole      | "%d"
  fraction   | "%f"
  object     | "%@"
  numbered   | "%1$s"
  twelfth    | "%12$@"
  named      | `{name}`
  dated      | `{ day, date, short }`
  doubled    | `{{name}}`
  styled     | `{0:N2}`
  filtered   | `{{ user.name | upcase }}`
}

table Prose | text: Str {
  word      | "other"
  accented  | " à 世界, "
  percent   | "50 % de 1$"
  braced    | ` {two words} `
}

type Chooser = plural | selectordinal | select

type Stretch =
  | prose(Prose)
  | format(Format)
  | hash
  | choosing(Chooser, List<Stretch>, List<Stretch>)

// Writes each stretch of the wording, and whether it's fixed.
fn marked(stretches: [Stretch], is_in_plural: Bool) -> List<(Text, Bool)> {
  var found = List<(Text, Bool)>()
  for stretch in stretches {
    match stretch {
      :prose(prose) => found.push((prose.text, false))
      :format(format) => found.push((format.text, true))
      :hash => found.push(("#", is_in_plural))
      :choosing(chooser, one, other) => {
        is_counted = is_in_plural or chooser is not :select
        found.push(("\{n, {chooser.name}, one \{", true))
        found.append(marked(one, is_counted))
        found.push((`} other {`, true))
        found.append(marked(other, is_counted))
        found.push((`}}`, true))
      }
    }
  }

  found
}

test "wording has just the fixed parts that it was built from" (stretches: List<Stretch>) {
  all = marked(stretches, false)
  expect fixed_parts(all.map(it => it.0).join("")) == all.filter(it => it.1).map(it => it.0)
}

test "a stray brace or a second percent sign hides no fixed part" {
  expect fixed_parts(`:-{ %s {{name} {n, number`) == ["%s", `{name}`]
  expect fixed_parts("100%%s %1$ %$s %1s %") == ["%%s"]
}

test "the fixed parts are found in the deepest wording that fits" {
  expect fixed_parts(`{n,{`.repeat(333) + "#" + `}}`.repeat(333)).size == 667
}
