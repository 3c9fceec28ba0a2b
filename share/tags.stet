// Language tags, such as fr, pt-BR and zh-Hant-TW.

// A language, and then perhaps a script, a region or a variant, each with its usual capitals.
pub fn is_well_formed(tag: Str) -> Bool {
  (language, rest) = tag.cut('-')
  if tag.size > 35 or language.size is not 2..=3 or not is_lower(language) { return false }
  subtags = rest else return true
  subtags.split('-').all(subtag => is_subtag(subtag))
}

fn is_subtag(subtag: [u8]) -> Bool {
  match subtag.size {
    2 => subtag.all(c => c is 'A'..='Z')
    3 => subtag.all(c => c.is_digit())
    4 => subtag[0] is 'A'..='Z' and is_lower(subtag[1..])
    5..=8 => is_lower(subtag)
    else => false
  }
}

fn is_lower(text: [u8]) -> Bool { text.all(c => c is 'a'..='z') }

pub fn is_right_to_left(tag: Str) -> Bool {
  subtags = tag.split('-').list()
  if subtags.first_where(subtag => subtag.size == 4) is some(script) {
    return script is "Adlm" | "Arab" | "Hebr" | "Nkoo" | "Rohg" | "Syrc" | "Thaa"
  }

  tag.cut('-').0 is "acm" | "aeb" | "apc" | "ar" | "arb" | "ars" | "ary" | "arz" | "azb" | "bal"
    | "ckb" | "dv" | "fa" | "glk" | "he" | "ks" | "lrc" | "mzn" | "nqo" | "pes" | "pnb" | "prs"
    | "ps" | "rhg" | "sd" | "skr" | "syr" | "ug" | "ur" | "yi"
}

test "a script decides the direction, or else the language does" {
  expect is_right_to_left(each("ar", "he-IL", "pa-Arab"))
  expect not is_right_to_left(each("en", "es-AR", "ug-Latn"))
}

test "each listed language runs as Persian does, with any script, region or variant" {
  listed = """
    acm aeb apc ar arb ars ary arz azb bal ckb dv fa glk he ks lrc mzn nqo pes pnb prs ps rhg sd skr
    syr ug ur yi
    """

  for language in listed.replace("\n", " ").split(' ') {
    for ending in ["", "-AF", "-001", "-variant"] {
      expect is_right_to_left("{language}{ending}") and is_right_to_left("{language}-Arab{ending}")
      expect not is_right_to_left("{language}-Latn{ending}")
    }
  }
}

test "a tag has one spelling" {
  expect is_well_formed(each("fr", "fil", "pt-BR", "es-419", "zh-Hant-TW", "ca-valencia"))
  expect not is_well_formed(each("", "f", "FR", "pt-br", "pt_BR", "pt-", "zh-hant", "fr ", "é"))
}
