// A placeholder is a name in braces, such as {name}, which the product fills in as it runs.
//
// The page marks them with `pieces`. Every way of saving a translation checks them with `mismatch`:
// the workbench, an upload, and find and replace. Formats such as %s and {0:N2} are plain text
// here. Only find and replace protects those, with src/fixed_parts.stet.
import unicode

// A stretch of wording that's either all plain text, or one placeholder and what's inside it.
pub data Piece { text: Text, placeholder: Text? = none }

const opening_brace = ascii_set(`{`)

pub fn pieces(wording: Str) -> List<Piece> {
  var found = List<Piece>(), plain_from = 0, at = 0
  while wording[at..].find('{') is some(offset) {
    start = at + offset
    if leading_placeholder(wording[start..]) is some(piece) {
      found.extend([Piece { text: wording[plain_from..start] }, piece])
      at = start + piece.text.size
      plain_from = at
    } else {
      at = wording.bytes.skip(start, opening_brace)
    }
  }

  found.push(Piece { text: wording[plain_from..] })
  found.filter(piece => not piece.text.is_empty())
}

// Each placeholder once, written as {name} or {{name}}.
pub fn names(wording: Str) -> List<Text> {
  var found = List<Text>(), unread: List<Text> = [wording]
  while unread.pop() is some(text) {
    for piece in pieces(text) {
      name = piece.placeholder else continue
      if not found.has(name) { found.push(name) }
      for (start, end) in choices(piece.text) { unread.push(piece.text[start..end]) }
    }
  }

  found
}

// Says what's wrong if a translation drops a placeholder or makes one up.
pub fn mismatch(original: Str, translation: Str) -> Text? {
  claim (result is none)
    == every name: Text { names(original).has(name) == names(translation).has(name) }

  (wanted, given) = (names(original), names(translation))
  if wanted.first_where(name => not given.has(name)) is some(dropped) {
    return "Keep {dropped} as it is, so that the product can fill it in."
  }

  invented = try given.first_where(name => not wanted.has(name))
  "The original has no {invented}, so the product couldn't fill it in."
}

// ## Reading braces, which src/fixed_parts.stet builds on too

// { n } and {n, plural, one {ride} other {rides}} are both {n}, but {{n}} is another placeholder.
pub fn leading_placeholder(wording: Str) -> Piece? {
  text = try leading_pair(wording)
  depth = text.bytes.skip(0, opening_brace)
  (opening, closing) = (text[..depth], `}`.repeat(depth))
  inside = try text[depth..].strip_suffix(closing)
  name = inside.cut(',').0.trim()
  if is_name(name) { Piece { text, placeholder: "{opening}{name}{closing}" } } else { none }
}

pub fn is_name(text: Str) -> Bool {
  not text.is_empty() and text.chars.all(c => unicode.is_word_char(c) or c is '_' | '.' | '-' | '$')
}

// From the brace that `text` starts with to the one that closes it, if any does.
pub fn leading_pair(text: Str) -> Str? {
  var depth = 0
  for at, c in text.bytes {
    if c == '{' { depth += 1 }
    if c == '}' { depth -= 1 }
    if depth == 0 { return text[..at + 1] }
  }

  none
}

// Where each wording that a placeholder chooses between starts and ends, such as a plural's "ride"
// and "rides".
pub fn choices(placeholder: Str) -> List<(Int, Int)> {
  var found = List<(Int, Int)>(), at = placeholder.find(',') else placeholder.size
  while placeholder[at..].find('{') is some(offset) {
    start = at + offset
    choice = leading_pair(placeholder[start..]) else panic("a placeholder's braces are all closed")
    at = start + choice.size
    found.push((start + 1, at - 1))
  }

  found
}
