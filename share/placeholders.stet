// Placeholders, such as {name}, which the product fills in as it runs.

// A stretch of wording that's either all plain text, or one pair of braces and what's inside them.
pub data Piece { text: Text, placeholder: Text? = none }

pub fn pieces(wording: Str) -> List<Piece> {
  var found = List<Piece>(), text = "", depth = 0
  for c in wording.chars {
    if c == '{' and depth == 0 { found.push(Piece { text: replace(edit text, "") }) }
    text.push_char(c)
    if c == '{' {
      depth += 1
    } else if c == '}' and depth > 0 {
      depth -= 1
      if depth == 0 { found.push(braced(replace(edit text, ""))) }
    }
  }

  found.push(Piece { text })
  found.filter(piece => not piece.text.is_empty())
}

// The name is the same in {count}, {{count}} and {count, plural, one {ride} other {rides}}.
fn braced(text: Str) -> Piece {
  inside = text.cut(',').0.replace(`{`, "").replace(`}`, "")
  name = inside.trim()
  is_name =
    not name.is_empty() and name.bytes.all(c => c is 'a'..='z' | 'A'..='Z' | '0'..='9' | '_' | '.')
  Piece { text, placeholder: if is_name { name } else { none } }
}

// Each placeholder once, written as {name}.
pub fn names(wording: Str) -> List<Text> {
  var found = List<Text>()
  for piece in pieces(wording) {
    name = "\{{piece.placeholder else continue}}"
    if not found.has(name) { found.push(name) }
  }

  found
}

// Says what's wrong if a translation drops a placeholder or makes one up.
pub fn mismatch(original: Str, translation: Str) -> Text? {
  claim (result is none)
    == every name: Text { names(original).has(name) == names(translation).has(name) }

  (wanted, given) = (names(original), names(translation))
  if wanted.first_where(name => not given.has(name)) is some(dropped) {
    return "Keep {dropped} as it is, so that the product can fill it in."
  }

  invented = try given.first_where(name => not wanted.has(name))
  "The original has no {invented}, so the product couldn't fill it in."
}

test "a translation may reorder and repeat placeholders, but not drop or invent one" {
  expect mismatch(`{a} to {b}`, `{b}, {a}, {a}`) is none
  expect mismatch(`Hi {name}`, `Salut {nom}`)
    == `Keep {name} as it is, so that the product can fill it in.`
  expect mismatch("Hi", `Salut {nom}`)
    == `The original has no {nom}, so the product couldn't fill it in.`
}

test "only a name in the outermost braces is a placeholder" {
  expect names(each(`{{ n }}`, `{n, plural, one {ride} other {rides}}`, `} {n}`)) == [`{n}`]
  expect names(each("", `{}`, `{two words}`, `:-{ oh`)).is_empty()
}

test "a placeholder keeps its double braces" {
  expect mismatch(`Hi {{name}}`, each(`Salut {name}`, `Salut {{name}`))
    == `Keep {{name}} as it is, so that the product can fill it in.`
  expect mismatch(`Hi {name}`, each(`{{name}}`, `{{name}`, `{na{m}e}`)) is not none
}

test "a placeholder is found inside a plural" {
  original = `{n, plural, one {{name} has a ride} other {{name} has # rides}}`
  expect mismatch(original, `{n, plural, one {{nom} a un trajet} other {{nom} a # trajets}}`)
    == `Keep {name} as it is, so that the product can fill it in.`
}

test "a stray brace doesn't hide what follows it" {
  expect mismatch(`Sorry :-{ {name}`, "Pardon") is not none
}

test "a placeholder's name may have an accent or a dash" {
  expect mismatch("Hi", each(`Salut {prénom}`, `Salut {first-name}`)) is not none
}

test "the pieces have all of the wording" (parts: List<(Text, Bool)>) {
  wording = parts.map(((text, opens)) => text + if opens { `{` } else { `}` }).join("")
  expect pieces(wording).map(piece => piece.text).join("") == wording
}
