// Placeholders, such as {name}, which the product fills in as it runs.
import unicode

// A stretch of wording that's either all plain text, or one placeholder and what's inside it.
pub data Piece { text: Text, placeholder: Text? = none }

const opening_brace = ascii_set(`{`)

pub fn pieces(wording: Str) -> List<Piece> {
  var found = List<Piece>(), plain_from = 0, at = 0
  while wording[at..].find('{') is some(offset) {
    start = at + offset
    if leading_placeholder(wording[start..]) is some(piece) {
      found.extend([Piece { text: wording[plain_from..start] }, piece])
      at = start + piece.text.size
      plain_from = at
    } else {
      at = wording.bytes.skip(start, opening_brace)
    }
  }

  found.push(Piece { text: wording[plain_from..] })
  found.filter(piece => not piece.text.is_empty())
}

// { n } and {n, plural, one {ride} other {rides}} are both {n}, but {{n}} is another placeholder.
fn leading_placeholder(wording: Str) -> Piece? {
  text = try leading_pair(wording)
  depth = text.bytes.skip(0, opening_brace)
  (opening, closing) = (text[..depth], `}`.repeat(depth))
  inside = try text[depth..].strip_suffix(closing)
  name = inside.cut(',').0.trim()
  if is_name(name) { Piece { text, placeholder: "{opening}{name}{closing}" } } else { none }
}

fn is_name(text: Str) -> Bool {
  not text.is_empty() and text.chars.all(c => unicode.is_word_char(c) or c is '_' | '.' | '-' | '$')
}

// From the brace that `text` starts with to the one that closes it, if any does.
fn leading_pair(text: Str) -> Str? {
  var depth = 0
  for at, c in text.bytes {
    if c == '{' { depth += 1 }
    if c == '}' { depth -= 1 }
    if depth == 0 { return text[..at + 1] }
  }

  none
}

// Where each wording that a placeholder chooses between starts and ends, such as a plural's "ride"
// and "rides".
fn choices(placeholder: Str) -> List<(Int, Int)> {
  var found = List<(Int, Int)>(), at = placeholder.find(',') else placeholder.size
  while placeholder[at..].find('{') is some(offset) {
    start = at + offset
    choice = leading_pair(placeholder[start..]) else panic("a placeholder's braces are all closed")
    at = start + choice.size
    found.push((start + 1, at - 1))
  }

  found
}

// Each placeholder once, written as {name} or {{name}}.
pub fn names(wording: Str) -> List<Text> {
  var found = List<Text>(), unread: List<Text> = [wording]
  while unread.pop() is some(text) {
    for piece in pieces(text) {
      name = piece.placeholder else continue
      if not found.has(name) { found.push(name) }
      for (start, end) in choices(piece.text) { unread.push(piece.text[start..end]) }
    }
  }

  found
}

// Says what's wrong if a translation drops a placeholder or makes one up.
pub fn mismatch(original: Str, translation: Str) -> Text? {
  claim (result is none)
    == every name: Text { names(original).has(name) == names(translation).has(name) }

  (wanted, given) = (names(original), names(translation))
  if wanted.first_where(name => not given.has(name)) is some(dropped) {
    return "Keep {dropped} as it is, so that the product can fill it in."
  }

  invented = try given.first_where(name => not wanted.has(name))
  "The original has no {invented}, so the product couldn't fill it in."
}

const signs = ascii_set(`{%#`)
const percent_sign = ascii_set("%")
const digits = ascii_set("0123456789")

// All that the product reads as an instruction, in order: what's in a placeholder's braces apart
// from its choices, a plural's #, and formats such as %s.
// allow(may-not-terminate): A choice is shorter than its wording, which has up to 2,000 characters.
pub fn fixed_parts(wording: Str, is_in_plural: Bool = false) -> List<Text> {
  var found = List<Text>(), at = 0
  while wording[at..].bytes.find_in(signs) is some(offset) {
    at += offset
    rest = wording[at..]
    if rest[0] == '{' and leading_placeholder(rest) is some(piece) {
      found.append(fixed_parts_of_placeholder(piece.text, is_in_plural))
      at += piece.text.size
    } else if leading_format(rest, is_in_plural) is some(format) {
      found.push(format)
      at += format.size
    } else {
      at += max(1, rest.bytes.skip(0, percent_sign))
    }
  }

  found
}

fn fixed_parts_of_placeholder(placeholder: Str, is_in_plural: Bool) -> List<Text> {
  kind = (placeholder.cut(',').1 else "").cut(',').0.trim()
  var found = List<Text>(), at = 0
  for (start, end) in choices(placeholder) {
    found.push(placeholder[at..start])
    found.append(
      fixed_parts(placeholder[start..end], is_in_plural: is_in_plural or kind != "select")
    )
    at = end
  }

  found.push(placeholder[at..])
  found
}

// What the product fills in, but `names` doesn't look for.
fn leading_format(wording: Str, is_in_plural: Bool) -> Str? {
  match wording[0] {
    '#' => if is_in_plural { wording[..1] } else { none }
    '%' => leading_percent_format(wording)
    else => leading_braced_format(wording)
  }
}

// %s or %1$s. It includes any % before it, since one more of those would escape it.
fn leading_percent_format(wording: Str) -> Str? {
  number_start = wording.bytes.skip(0, percent_sign)
  number_end = wording.bytes.skip(number_start, digits)
  is_numbered = number_end > number_start and wording[number_end..].starts_with("$")
  last = if is_numbered { number_end + 1 } else { number_start }
  if (try wording.bytes.get(last)) is 's' | 'd' | 'f' | '@' { wording[..last + 1] } else { none }
}

// {0:N2} or {{ user.name | upcase }}.
fn leading_braced_format(wording: Str) -> Str? {
  text = try leading_pair(wording)
  is_doubled = text.starts_with(`{{`) and text.ends_with(`}}`)
  if is_doubled or is_name(text[1..].cut(':').0.trim()) { text } else { none }
}

test "a translation may reorder and repeat placeholders, but not drop or invent one" {
  expect mismatch(`{a} to {b}`, `{b}, {a}, {a}`) is none
  expect mismatch(`Hi {name}`, `Salut {nom}`)
    == `Keep {name} as it is, so that the product can fill it in.`
  expect mismatch("Hi", `Salut {nom}`)
    == `The original has no {nom}, so the product couldn't fill it in.`
}

test "only a name is a placeholder, and a plural's choices aren't" {
  expect names(`{{ n }}`) == [`{{n}}`]
  expect names(each(`{n, plural, one {ride} other {rides}}`, `} {n}`)) == [`{n}`]
  expect names(each("", `{}`, `{two words}`, `:-{ oh`, `{n, plural, one {a ride}`)).is_empty()
}

test "a placeholder keeps its double braces" {
  expect mismatch(`Hi {{name}}`, each(`Salut {name}`, `Salut {{name}`))
    == `Keep {{name}} as it is, so that the product can fill it in.`
  expect mismatch(`Hi {name}`, each(`{{name}}`, `{{name}`, `{na{m}e}`)) is not none
}

test "a placeholder is found inside a plural" {
  original = `{n, plural, one {{name} has a ride} other {{name} has # rides}}`
  expect mismatch(original, `{n, plural, one {{nom} a un trajet} other {{nom} a # trajets}}`)
    == `Keep {name} as it is, so that the product can fill it in.`
}

test "a stray brace doesn't hide what follows it" {
  expect mismatch(`Sorry :-{ {name}`, "Pardon") is not none
}

test "a placeholder's name may have an accent or a dash" {
  expect mismatch("Hi", each(`Salut {prénom}`, `Salut {first-name}`)) is not none
}

test "the pieces have all of the wording" (parts: List<(Text, Bool)>) {
  wording = parts.map(((text, opens)) => text + if opens { `{` } else { `}` }).join("")
  expect pieces(wording).map(piece => piece.text).join("") == wording
}
