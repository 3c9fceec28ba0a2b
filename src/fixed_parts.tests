// Builds wording from stretches, so that its fixed parts are known without reading it.

table Format | text: Str {
  string     | "%s"
  whole      | "%d"
  fraction   | "%f"
  object     | "%@"
  numbered   | "%1$s"
  twelfth    | "%12$@"
  named      | `{name}`
  dated      | `{ day, date, short }`
  doubled    | `{{name}}`
  styled     | `{0:N2}`
  filtered   | `{{ user.name | upcase }}`
}

table Prose | text: Str {
  word      | "other"
  accented  | " à 世界, "
  percent   | "50 % de 1$"
  braced    | ` {two words} `
}

type Chooser = plural | selectordinal | select

type Stretch =
  | prose(Prose)
  | format(Format)
  | hash
  | choosing(Chooser, List<Stretch>, List<Stretch>)

// Writes each stretch of the wording, and whether it's fixed.
fn marked(stretches: [Stretch], is_in_plural: Bool) -> List<(Text, Bool)> {
  var found = List<(Text, Bool)>()
  for stretch in stretches {
    match stretch {
      :prose(prose) => found.push((prose.text, false))
      :format(format) => found.push((format.text, true))
      :hash => found.push(("#", is_in_plural))
      :choosing(chooser, one, other) => {
        is_counted = is_in_plural or chooser is not :select
        found.push(("\{n, {chooser.name}, one \{", true))
        found.append(marked(one, is_counted))
        found.push((`} other {`, true))
        found.append(marked(other, is_counted))
        found.push((`}}`, true))
      }
    }
  }

  found
}

test "wording has just the fixed parts that it was built from" (stretches: List<Stretch>) {
  all = marked(stretches, false)
  expect of(all.map(it => it.0).join("")) == all.filter(it => it.1).map(it => it.0)
}

test "a stray brace or a second percent sign hides no fixed part" {
  expect of(`:-{ %s {{name} {n, number`) == ["%s", `{name}`]
  expect of("100%%s %1$ %$s %1s %") == ["%%s"]
}

test "the fixed parts are found in the deepest wording that fits" {
  expect of(`{n,{`.repeat(333) + "#" + `}}`.repeat(333)).size == 667
}
