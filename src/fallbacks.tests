fn french_and_german() -> Languages {
  var languages = Languages("en", "English")
  languages.add("fr", "French", "en")
  languages.add("fr-CA", "Canadian French", "fr")
  languages.add("de", "German", "en")
  languages
}

test "a language takes its dependents along to a new fallback" {
  var languages = french_and_german()
  expect languages.redirect("fr", "de")
  expect languages.chain("fr-CA") == ["fr-CA", "fr", "de", "en"]
}

test "a language can't fall back on itself, however long the way round" {
  var languages = french_and_german()
  expect languages.redirect("de", "fr-CA")
  expect not languages.redirect("fr", each("fr", "fr-CA", "de"))
  expect languages.chain("de") == ["de", "fr-CA", "fr", "en"]
}

type Number = Int where 0 <= it <= 5

// The model has each language's fallback by number, and 0 is the original.
fn model_chain(fallbacks: [Int], start: Int) -> List<Text> {
  var chain: List<Text> = ["{start}"], at = start
  while at != 0 {
    at = fallbacks[at]
    chain.push("{at}")
  }

  chain
}

test "any series of redirections matches a plain model" (moves: List<(Number, Number)>) {
  var languages = Languages("0", "Original"), model = List.filled(6, 0)
  for number in 1..=5 { languages.add("{number}", "Other", "0") }
  for (from, to) in moves.filter(move => move.0 != 0) {
    would_loop = model_chain(model, to).has("{from}")
    expect languages.redirect("{from}", "{to}") == not would_loop
    if not would_loop { model[from] = to }
    for number in 0..=5 {
      expect languages.chain("{number}") == model_chain(model, number)
    }
  }
}
