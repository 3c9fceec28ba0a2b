// Placeholders, such as {name}, which the product fills in as it runs.
import unicode

// A stretch of wording that's either all plain text, or one placeholder and what's inside it.
pub data Piece { text: Text, placeholder: Text? = none }

const opening_brace = ascii_set(`{`)

pub fn pieces(wording: Str) -> List<Piece> {
  var found = List<Piece>(), plain_from = 0, at = 0
  while wording[at..].find('{') is some(offset) {
    start = at + offset
    if leading_placeholder(wording[start..]) is some(piece) {
      found.extend([Piece { text: wording[plain_from..start] }, piece])
      at = start + piece.text.size
      plain_from = at
    } else {
      at = wording.bytes.skip(start, opening_brace)
    }
  }

  found.push(Piece { text: wording[plain_from..] })
  found.filter(piece => not piece.text.is_empty())
}

// { n } and {n, plural, one {ride} other {rides}} are both {n}, but {{n}} is another placeholder.
fn leading_placeholder(wording: Str) -> Piece? {
  text = try leading_pair(wording)
  depth = text.bytes.skip(0, opening_brace)
  (opening, closing) = (text[..depth], `}`.repeat(depth))
  inside = try text[depth..].strip_suffix(closing)
  name = inside.cut(',').0.trim()
  is_name = not name.is_empty()
    and name.chars.all(c => unicode.is_word_char(c) or c is '_' | '.' | '-' | '$')
  if is_name { Piece { text, placeholder: "{opening}{name}{closing}" } } else { none }
}

// From the brace that `text` starts with to the one that closes it, if any does.
fn leading_pair(text: Str) -> Str? {
  var depth = 0
  for at, c in text.bytes {
    if c == '{' { depth += 1 }
    if c == '}' { depth -= 1 }
    if depth == 0 { return text[..at + 1] }
  }

  none
}

// The wordings that a placeholder chooses between, such as a plural's "ride" and "rides".
fn choices(placeholder: Str) -> List<Text> {
  var found = List<Text>(), rest = placeholder.cut(',').1 else ""
  while rest.find('{') is some(start) {
    choice = leading_pair(rest[start..]) else panic("a placeholder's braces are all closed")
    found.push(choice[1..choice.size - 1])
    rest = rest[start + choice.size..]
  }

  found
}

// Each placeholder once, written as {name} or {{name}}.
pub fn names(wording: Str) -> List<Text> {
  var found = List<Text>(), unread: List<Text> = [wording]
  while unread.pop() is some(text) {
    for piece in pieces(text) {
      name = piece.placeholder else continue
      if not found.has(name) { found.push(name) }
      unread.append(choices(piece.text))
    }
  }

  found
}

// Says what's wrong if a translation drops a placeholder or makes one up.
pub fn mismatch(original: Str, translation: Str) -> Text? {
  claim (result is none)
    == every name: Text { names(original).has(name) == names(translation).has(name) }

  (wanted, given) = (names(original), names(translation))
  if wanted.first_where(name => not given.has(name)) is some(dropped) {
    return "Keep {dropped} as it is, so that the product can fill it in."
  }

  invented = try given.first_where(name => not wanted.has(name))
  "The original has no {invented}, so the product couldn't fill it in."
}

test "a translation may reorder and repeat placeholders, but not drop or invent one" {
  expect mismatch(`{a} to {b}`, `{b}, {a}, {a}`) is none
  expect mismatch(`Hi {name}`, `Salut {nom}`)
    == `Keep {name} as it is, so that the product can fill it in.`
  expect mismatch("Hi", `Salut {nom}`)
    == `The original has no {nom}, so the product couldn't fill it in.`
}

test "only a name is a placeholder, and a plural's choices aren't" {
  expect names(`{{ n }}`) == [`{{n}}`]
  expect names(each(`{n, plural, one {ride} other {rides}}`, `} {n}`)) == [`{n}`]
  expect names(each("", `{}`, `{two words}`, `:-{ oh`, `{n, plural, one {a ride}`)).is_empty()
}

test "a placeholder keeps its double braces" {
  expect mismatch(`Hi {{name}}`, each(`Salut {name}`, `Salut {{name}`))
    == `Keep {{name}} as it is, so that the product can fill it in.`
  expect mismatch(`Hi {name}`, each(`{{name}}`, `{{name}`, `{na{m}e}`)) is not none
}

test "a placeholder is found inside a plural" {
  original = `{n, plural, one {{name} has a ride} other {{name} has # rides}}`
  expect mismatch(original, `{n, plural, one {{nom} a un trajet} other {{nom} a # trajets}}`)
    == `Keep {name} as it is, so that the product can fill it in.`
}

test "a stray brace doesn't hide what follows it" {
  expect mismatch(`Sorry :-{ {name}`, "Pardon") is not none
}

test "a placeholder's name may have an accent or a dash" {
  expect mismatch("Hi", each(`Salut {prénom}`, `Salut {first-name}`)) is not none
}

test "the pieces have all of the wording" (parts: List<(Text, Bool)>) {
  wording = parts.map(((text, opens)) => text + if opens { `{` } else { `}` }).join("")
  expect pieces(wording).map(piece => piece.text).join("") == wording
}
