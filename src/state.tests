// These tests break each rule on purpose. The mutations never do, so nothing else would notice if a
// rule were weakened or removed.

fn sample_state() -> State {
  var sample = State {}
  sample.languages.add("fr", "French", "en")
  sample.languages.add("de", "German", "en")
  sample.teams.put("fr", ["ann"])
  sample.messages.insert("pay", Message { name: "pay", original: "Pay now" })
  sample.screens.insert("checkout", Screen { name: "Checkout", message_ids: ["pay"] })
  sample.translations.insert(("fr", "pay"), translation("Payer", "Pay now", "ann"))
  sample
}

fn translation(text: Wording, source: Str, author_id: Str) -> Translation {
  Translation { text, source, author_id, saved_at: Moment.epoch() }
}

fn is_allowed(user_id: Str, role: Role, make_edit: fn(edit State)) -> Bool {
  before = sample_state()
  var after = copy before, tx = saved_state.fake_tx(user_id, Moment.epoch(), role.rank())
  make_edit(edit after)
  saved_state.run_rules(before, after, edit tx)
  tx.broken_rule is none
}

fn takes_a_developer(make_edit: fn(edit State)) -> Bool {
  is_allowed("dev", :developer, make_edit) and not is_allowed("ann", :translator, make_edit)
}

test "only a developer can set someone else's name" {
  expect is_allowed("ann", :translator, db => db.names.put("ann", "Ann"))
  expect takes_a_developer(db => db.names.put("bo", "Bo"))
}

test "an invitation belongs to the developer who sends it" {
  expect takes_a_developer(db => db.inviters.put("cy", "dev"))
  expect not is_allowed("ann", :translator, db => db.inviters.put("cy", "ann"))
  expect not is_allowed("dev", :admin, db => db.inviters.put("cy", "ann"))
}

test "only a developer can change the product" {
  message = Message { name: "buy", original: "Buy" }
  id = each("pay", "new")
  expect takes_a_developer(db => db.messages.put(id, message))
  expect takes_a_developer(db => db.languages.add("it", "Italian", "en"))
  expect takes_a_developer(db => db.teams.put("de", ["ann"]))
  expect takes_a_developer(db => db.screens.remove("checkout"))
}

test "a screen's messages exist, and each is on it once" {
  screen = Screen { name: "Basket", message_ids: ["pay", each("pay", "unknown")] }
  expect not is_allowed("dev", :developer, db => db.screens.put("basket", screen))

  mended = Screen { ..screen, message_ids: ["pay"] }
  expect is_allowed("dev", :developer, db => db.screens.put("basket", mended))
}

test "nothing refers to a deleted message" {
  (clears_screen, clears_translation) = (each(true, false), each(true, false))
  is_deleted = is_allowed("dev", :developer, db => {
    db.messages.remove("pay")
    if clears_screen { db.screens.remove("checkout") }
    if clears_translation { db.translations.remove(("fr", "pay")) }
  })

  expect is_deleted == (clears_screen and clears_translation)
}

test "only a language's translators write in it, each under their own name" {
  (anns, bos) = (translation("Régler", "Pay now", "ann"), translation("Régler", "Pay now", "bo"))
  expect is_allowed("ann", :translator, db => db.translations.put(("fr", "pay"), anns))
  expect not is_allowed("ann", :translator, db => db.translations.put(("de", "pay"), anns))
  expect not is_allowed(each("ann", "bo"), :admin, db => db.translations.put(("fr", "pay"), bos))
  expect not is_allowed("bo", :admin, db => db.translations.remove(("fr", "pay")))
}

test "nothing is saved for a rewritten original" {
  stale = translation("Acheter", "Buy", "ann")
  expect not is_allowed("ann", :translator, db => db.translations.put(("fr", "pay"), stale))
}

test "only a developer can give themselves a language as they write in it" {
  german = translation("Zahlen", "Pay now", "ann")
  role = each(Role.translator, Role.developer)
  is_saved = is_allowed("ann", role, db => {
    db.teams.put("de", ["ann"])
    db.translations.put(("de", "pay"), german)
  })

  expect is_saved == (role is :developer)
}

test "a translation's language exists" {
  italian = translation("Paga", "Pay now", "dev")
  expect not is_allowed("dev", :developer, db => {
    db.teams.put("it", ["dev"])
    db.translations.put(("it", "pay"), italian)
  })

  expect is_allowed("dev", :developer, db => db.languages.remove("de"))
  expect not is_allowed("dev", :developer, db => db.languages.remove("fr"))
}

test "what an older release saved is read with LF, and a translation that counted still does" {
  (original, source) = (each("a\r\nb", "a\rb", "a\nb"), each("a\r\nb", "a\rb", "a\nb"))
  message = MessageV1 {
    name: "m",
    original: WordingV1.of(original) else never,
    kind: :link,
    note: "Note",
  }

  saved = TranslationV1 {
    text: "c\r\n\rd",
    source,
    author_id: "ann",
    saved_at: Moment.epoch() + 1h,
  }

  expect Message.upgrade(message)
    == Message { name: "m", original: "a\nb", kind: :link, note: "Note" }
  expect Translation.upgrade(saved)
    == Translation { ..translation("c\n\nd", "a\nb", "ann"), saved_at: saved.saved_at }
}
