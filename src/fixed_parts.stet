// A wording's fixed parts are what the product reads as instructions. This finds two kinds:
// - What's in a placeholder's braces, apart from the wordings that it chooses between.
// - Formats, such as %s, {0:N2} and a plural's #.
//
// Only find and replace uses this, since one press could break them in rows that nobody opened. The
// workbench and uploads check less, with share/placeholders.stet.
import ../share/placeholders { choices, is_name, leading_pair, leading_placeholder }

const signs = ascii_set(`{%#`)
const percent_sign = ascii_set("%")
const digits = ascii_set("0123456789")

// In the order that they come.
// allow(may-not-terminate): A choice is shorter than its wording, which has up to 2,000 characters.
pub fn of(wording: Str, is_in_plural: Bool = false) -> List<Text> {
  var found = List<Text>(), at = 0
  while wording[at..].bytes.find_in(signs) is some(offset) {
    at += offset
    rest = wording[at..]
    if rest[0] == '{' and leading_placeholder(rest) is some(piece) {
      found.append(of_placeholder(piece.text, is_in_plural))
      at += piece.text.size
    } else if leading_format(rest, is_in_plural) is some(format) {
      found.push(format)
      at += format.size
    } else {
      at += max(1, rest.bytes.skip(0, percent_sign))
    }
  }

  found
}

fn of_placeholder(placeholder: Str, is_in_plural: Bool) -> List<Text> {
  kind = (placeholder.cut(',').1 else "").cut(',').0.trim()
  var found = List<Text>(), at = 0
  for (start, end) in choices(placeholder) {
    found.push(placeholder[at..start])
    found.append(of(placeholder[start..end], is_in_plural: is_in_plural or kind != "select"))
    at = end
  }

  found.push(placeholder[at..])
  found
}

// ## Formats, which the product fills in though they aren't placeholders

fn leading_format(wording: Str, is_in_plural: Bool) -> Str? {
  match wording[0] {
    '#' => if is_in_plural { wording[..1] } else { none }
    '%' => leading_percent_format(wording)
    else => leading_braced_format(wording)
  }
}

// %s or %1$s. It includes any % before it, since one more of those would escape it.
fn leading_percent_format(wording: Str) -> Str? {
  number_start = wording.bytes.skip(0, percent_sign)
  number_end = wording.bytes.skip(number_start, digits)
  is_numbered = number_end > number_start and wording[number_end..].starts_with("$")
  last = if is_numbered { number_end + 1 } else { number_start }
  if (try wording.bytes.get(last)) is 's' | 'd' | 'f' | '@' { wording[..last + 1] } else { none }
}

// {0:N2} or {{ user.name | upcase }}.
fn leading_braced_format(wording: Str) -> Str? {
  text = try leading_pair(wording)
  is_doubled = text.starts_with(`{{`) and text.ends_with(`}}`)
  if is_doubled or is_name(text[1..].cut(':').0.trim()) { text } else { none }
}
