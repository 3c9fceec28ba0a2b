test "a translation may reorder and repeat placeholders, but not drop or invent one" {
  expect mismatch(`{a} to {b}`, `{b}, {a}, {a}`) is none
  expect mismatch(`Hi {name}`, `Salut {nom}`)
    == `Keep {name} as it is, so that the product can fill it in.`
  expect mismatch("Hi", `Salut {nom}`)
    == `The original has no {nom}, so the product couldn't fill it in.`
}

test "only a name is a placeholder, and a plural's choices aren't" {
  expect names(`{{ n }}`) == [`{{n}}`]
  expect names(each(`{n, plural, one {ride} other {rides}}`, `} {n}`)) == [`{n}`]
  expect names(each("", `{}`, `{two words}`, `:-{ oh`, `{n, plural, one {a ride}`)).is_empty()
}

test "a placeholder keeps its double braces" {
  expect mismatch(`Hi {{name}}`, each(`Salut {name}`, `Salut {{name}`))
    == `Keep {{name}} as it is, so that the product can fill it in.`
  expect mismatch(`Hi {name}`, each(`{{name}}`, `{{name}`, `{na{m}e}`)) is not none
}

test "a placeholder is found inside a plural" {
  original = `{n, plural, one {{name} has a ride} other {{name} has # rides}}`
  expect mismatch(original, `{n, plural, one {{nom} a un trajet} other {{nom} a # trajets}}`)
    == `Keep {name} as it is, so that the product can fill it in.`
}

test "a stray brace doesn't hide what follows it" {
  expect mismatch(`Sorry :-{ {name}`, "Pardon") is not none
}

test "a placeholder's name may have an accent or a dash" {
  expect mismatch("Hi", each(`Salut {prénom}`, `Salut {first-name}`)) is not none
}

test "the pieces have all of the wording" (parts: List<(Text, Bool)>) {
  wording = parts.map(((text, opens)) => text + if opens { `{` } else { `}` }).join("")
  expect pieces(wording).map(piece => piece.text).join("") == wording
}

// ## Wording that's built from parts, so that its placeholders are known without reading it

table Name | text: Str {
  plain    | "name"
  number   | "0"
  accented | "prénom"
  joined   | "user.first_name"
  dashed   | "first-name"
  variable | "$count"
}

table Words | text: Str {
  one       | "ride"
  several   | " Hello, 世界! "
  empty     | `{}`
  braced    | `{two words}`
}

// What goes around a name as it's typed, and as it's listed.
table Style | before: Str | after: Str   | open: Str | close: Str {
  single    | `{`         | `}`          | `{`       | `}`
  spaced    | `{ `        | ` }`         | `{`       | `}`
  formatted | `{`         | `, number}`  | `{`       | `}`
  double    | `{{`        | `}}`         | `{{`      | `}}`
  both      | `{{ `       | `, number}}` | `{{`      | `}}`
}

table Stray | text: Str {
  nothing   | ""
  opening   | ` :-{ - `
  closing   | ` :-} `
}

type Part = words(Words) | placeholder(Name, Style) | plural(Name, List<Part>, List<Part>)

fn written(parts: [Part], edit used: List<Text>) -> Text {
  var text = ""
  for part in parts {
    match part {
      :words(words) => text += words.text
      :placeholder(name, style) => {
        used.push("{style.open}{name.text}{style.close}")
        text += "{style.before}{name.text}{style.after}"
      }
      :plural(name, one, other) => {
        used.push("\{{name.text}}")
        (first, second) = (written(one, edit used), written(other, edit used))
        text += "\{{name.text}, plural, one \{{first}} other \{{second}}}"
      }
    }
  }

  text
}

test "wording has just the placeholders that it was built from" (parts: List<(Stray, Part)>) {
  var wording = "", used = List<Text>()
  for (stray, part) in parts { wording += stray.text + written([part], edit used) }
  expect names(wording).sorted() == Set.of(used).into_list().sorted()
  expect pieces(wording).map(piece => piece.text).join("") == wording
}
