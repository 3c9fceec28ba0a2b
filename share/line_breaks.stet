// Texts that differ only in CRLF, CR or LF are the same text, so the desk keeps every break as LF.

pub fn with_lf(text: Str) -> Text {
  claim not result.has('\r')
  claim if not text.has('\r') { result == text }
  claim result.is_blank() == text.is_blank() and result.char_count() <= text.char_count()

  // Neither replacement changes a character that isn't blank.
  proof utf8_chars_replaced(text, "\r\n", "\n", c => not is_blank_char(c))
  without_crlf = text.replace("\r\n", "\n")
  proof utf8_chars_replaced(without_crlf, "\r", "\n", c => not is_blank_char(c))
  without_crlf.replace("\r", "\n")
}

test "each line break becomes one LF, and nothing else changes" (lines: List<(Text, Bool)>) {
  var text = "", expected = ""
  for (drawn, is_crlf) in lines {
    line = drawn.replace("\r", "").replace("\n", "")
    text += line + if is_crlf { "\r\n" } else { "\r" }
    expected += "{line}\n"
  }

  expect with_lf(text) == expected
  expect with_lf("a\n\rb\r\r\nc\n\nd") == "a\n\nb\n\nc\n\nd"
}
