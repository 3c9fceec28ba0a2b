import calls { ExportCall, Seen }
import tasks
import server/scenarios { TestClient, anonymous, kill, start, wait }
import ./backlog
import ./main { play }
import ./messages
import ./previews
import ./translations
import ./helpers/product { add_message, assign, rewrite }
import ./helpers/replacement_shop { after_replacing, before_replacing, open_replacement_shop }
import ./helpers/shop { Shop }

const courriel = Terms { find: "e-mail", replacement: "courriel" }

fn listing(client: TestClient, terms: Terms) -> List<Found> {
  client.send(Server.replacing.list("fr", terms))
}

// What Ann is shown.
fn shown(shop: Shop, find: Text, replacement: Text) -> List<Text> {
  listing(shop.ann, Terms { find, replacement }).map(it => match it.outcome {
    :ready => "{it.name}: {it.would_read else never}"
    :skipped(reason) => "{it.name} is skipped: {reason}"
  })
}

// ## Listing

test "every occurrence is replaced from the left, and what's put in isn't searched again" {
  expect replaced("aaaaa", Terms { find: "aa", replacement: "b" }) == "bba"
  expect replaced("aabb", Terms { find: "ab", replacement: "" }) == "ab"
  expect replaced("a a", Terms { find: "a", replacement: "aa" }) == "aa aa"
}

test "the list has each translation with the text, by name, and changes nothing" with scenarios {
  play(() => {
    shop = open_replacement_shop()
    expect shown(shop, "e-mail", "courriel") == [
      "limit: Un courriel par jour, pas un courriel de plus",
      "send: Envoyer un courriel",
      `sent: courriel envoyé à {email}`,
    ]

    expect listing(shop.ann, courriel)[1].listed.text == "Envoyer un e-mail"
    expect shop.french() == before_replacing
  })
}

test "matching is plain and exact, and looks only at the language's translations" with scenarios {
  play(() => {
    shop = open_replacement_shop()
    expect shown(shop, " un", "")
      == ["limit: Un e-mail par jour, pas e-mail de plus", "send: Envoyer e-mail"]
    for absent in [
      ".",
      "Send",
      "senden",
      "retour",
      "envoye ",
      "envoye\u{301}",
      "un  e",
      "E-mail ",
    ] {
      expect shown(shop, absent, "x") == []
    }
  })
}

test "one that the workbench would refuse is skipped, with its reason" with scenarios {
  play(() => {
    shop = open_replacement_shop()
    expect shown(shop, "mail", "mél") == [
      "email: E-mél",
      "limit: Un e-mél par jour, pas un e-mél de plus",
      "send: Envoyer un e-mél",
      `sent is skipped: Keep {email} as it is, so that the product can fill it in.`,
    ]

    expect shown(shop, "Retour", `{x}`)
      == [`back is skipped: The original has no {x}, so the product couldn't fill it in.`]
    for text in [Text(""), "\u{a0}", "é".repeat(2_001), "😀".repeat(2_001)] {
      expect shown(shop, "Retour", text)
        == ["back is skipped: Enter a translation of up to 2,000 characters."]
    }

    expect shown(shop, "Retour", "😀".repeat(2_000)) == ["back: {"😀".repeat(2_000)}"]
  })
}

test "a result that would fill the memory is skipped without being made" with scenarios {
  play(() => {
    shop = open_replacement_shop()
    shop.translate("fr", "back", "z".repeat(2_000))
    [found] = listing(shop.ann, Terms { find: "z", replacement: "y".repeat(500_000) }) else never
    expect found.would_read is none and found.outcome is :skipped(_)
  })
}

test "an outdated translation is listed, but skipped" with scenarios {
  play(() => {
    shop = open_replacement_shop()
    rewrite(shop.admin, shop.id("back"), "Go home")
    expect shown(shop, "Retour", "Revenir") == [
      "back is skipped: The original has been rewritten. Open it, and read the new wording first.",
    ]
    expect shown(shop, "Retour", "")
      == ["back is skipped: Enter a translation of up to 2,000 characters."]
  })
}

const rides = `{n, plural, one {# course} other {# courses}}`

fn open_bike_shop() -> Shop {
  shop = Shop.empty()
  for (name, original, text) in [
    ("count", `{n, plural, one {# ride} other {# rides}}`, rides),
    ("by", "From %s", "De %s"),
    ("send", "Send", "Envoyer"),
  ] {
    _ = add_message(shop.admin, name, original, [])
    shop.translate("fr", name, text)
  }

  shop
}

const alters = "is skipped: This would alter a placeholder. Open it, and make the change by hand."

test "one whose placeholder would be altered is skipped, and says so" with scenarios {
  play(() => {
    shop = open_bike_shop()
    for (find, replacement) in [("one", "une"), ("plural", "pluriel"), ("#", "n°")] {
      expect shown(shop, find, replacement) == ["count {alters}"]
    }

    expect shown(shop, "course", "trajet")
      == [`count: {n, plural, one {# trajet} other {# trajets}}`]
    expect shown(shop, "s", "x")
      == ["by {alters}", `count: {n, plural, one {# courxe} other {# courxex}}`]
    expect shown(shop, "De", "Par") == ["by: Par %s"]
    expect shown(shop, "De %s", "Par %s") == ["by: Par %s"]

    terms = Terms { find: "er", replacement: "ez" }
    expect shown(shop, "er", "ez") == ["count {alters}", "send: Envoyez"]
    forced = Server.replacing.save("fr", terms, listing(shop.ann, terms).map(it => it.listed))
    expect shop.ann.send(forced) fails e and e.code == "stale_list"
    shop.ann.send(pressing(shop, terms))
    expect shop.ann.send(Server.backlog.queue("fr")).done.map(it => it.translation)
      == ["De %s", rides, "Envoyez"]
  })
}

test "%.2f and a # outside a plural are plain text, and only a replacement guards a format"
    with scenarios {
  play(() => {
    shop = Shop.empty()
    for (name, original, text) in [
      ("rate", "Rate %.2f", "Taux %.2f"),
      ("room", "Room #2", "Salle #2"),
      ("sum", `Sum {0:N2}`, `Somme {0:N2}`),
    ] {
      _ = add_message(shop.admin, name, original, [])
      shop.translate("fr", name, text)
    }

    expect shown(shop, "2", "3") == ["rate: Taux %.3f", "room: Salle #3", "sum {alters}"]
    expect shown(shop, "#", "n°") == ["room: Salle n°2"]
    expect shown(shop, "Salle", "Salle %s") == ["room {alters}"]
    shop.translate("fr", "sum", "Somme")
    expect shop.entry("fr", "sum").saved?.text == "Somme"
  })
}

test "the other reasons for skipping come before an altered placeholder" with scenarios {
  play(() => {
    shop = open_bike_shop()
    expect shown(shop, "De %s", "")
      == ["by is skipped: Enter a translation of up to 2,000 characters."]
    expect shown(shop, `{n`, `{m`)
      == [`count is skipped: Keep {n} as it is, so that the product can fill it in.`]
    rewrite(shop.admin, shop.id("by"), "By %s")
    expect shown(shop, "%s", "%x") == [
      "by is skipped: The original has been rewritten. Open it, and read the new wording first.",
    ]
  })
}

test "a list needs something to replace, and one of the language's translators" with scenarios {
  play(() => {
    shop = open_replacement_shop()
    expect shown(shop, "", "x") fails e and e.message == "Enter the text to find."
    expect shown(shop, "e-mail", "e-mail") fails e
      and e.message == "That's the same as the text to find."
    expect listing(shop.admin, courriel) fails e and e.kind is :forbidden
    expect shop.ann.send(Server.replacing.list("de", courriel)) fails e and e.kind is :forbidden
    expect listing(anonymous(), courriel) fails e and e.kind is :signed_out
  })
}

// ## Saving

// The call that Ann's press would send, for a list that she's shown now.
fn pressing(shop: Shop, terms: Terms) -> ExportCall<()> {
  ready = listing(shop.ann, terms).filter(it => it.outcome is :ready)
  Server.replacing.save("fr", terms, ready.map(it => it.listed))
}

test "a press saves the listed changes as its translator's, and nothing else" with scenarios {
  play(() => {
    shop = open_replacement_shop()
    (messages, german) = (shop.admin.send(Server.messages.list()), shop.entry("de", "send"))
    press = pressing(shop, courriel)
    wait(1h)
    pressed_at = Clock.now()
    shop.ann.send(press)
    kill()
    start([])

    expect shop.french() == after_replacing
    expect shop.entry("fr", "send").saved is some(it) and pressed_at <= it.at < pressed_at + 1s
    expect shop.entry("de", "send") == german
      and shop.admin.send(Server.messages.list()) == messages
    for tag in ["fr", "fr-CA"] {
      [account] = shop.admin.send(Server.previews.all(tag)).previews else never
      expect account.lines.map(it => it.text)
        == after_replacing.map(it => Text(it.cut_text(" by ").0))
    }
  })
}

test "a skipped translation stays as it was, even if a press names it" with scenarios {
  play(() => {
    shop = open_replacement_shop()
    rewrite(shop.admin, shop.id("limit"), "Two emails a day")
    terms = Terms { find: "mail", replacement: "mél" }
    for skipped in listing(shop.ann, terms).filter(it => it.outcome is not :ready) {
      expect shop.ann.send(Server.replacing.save("fr", terms, [skipped.listed])) fails e
        and e.code == "stale_list"
    }

    shop.ann.send(pressing(shop, terms))
    expect shop.french() == [
      "Envoyer un e-mél by ann",
      before_replacing[1],
      before_replacing[2],
      "E-mél by ann",
      "Retour by bo",
    ]

    expect shop.entry("fr", "limit").status is :outdated
  })
}

test "a replacement that has the text is made once, however often it's sent" with scenarios {
  play(() => {
    shop = open_replacement_shop()
    terms = Terms { find: "e-mail", replacement: "e-mail pro" }
    listed = listing(shop.ann, terms).map(it => it.listed)
    press = Server.replacing.save("fr", terms, listed + listed)
    shop.ann.send(press)
    expect shop.ann.send(press) fails e and e.code == "stale_list"
    expect shop.french()[0] == "Envoyer un e-mail pro by ann"
  })
}

type Meanwhile = edited | edited_back | removed | deleted | rewritten | confirmed

test "nothing is saved if one of the listed translations has changed" with scenarios {
  play(() => {
    shop = open_replacement_shop()
    (press, id) = (pressing(shop, courriel), shop.id("send"))
    wait(1s)
    match each(Meanwhile.all) {
      :edited => shop.translate("fr", "send", "Écrire un e-mail")
      :edited_back => for text in ["Écrire", "Envoyer un e-mail"] {
        shop.translate("fr", "send", text)
      }
      :removed => shop.bo.send(Server.translations.remove("fr", id, Seen.of("Envoyer un e-mail")))
      :deleted => {
        doomed = shop.admin.send(Server.messages.list()).filter(it => it.id == id)
        shop.admin.send(Server.messages.delete(Seen.of(doomed)))
      }
      :rewritten => rewrite(shop.admin, id, "Write an email")
      :confirmed => {
        rewrite(shop.admin, id, "Write an email")
        shop.translate("fr", "send", "Envoyer un e-mail")
      }
    }

    before = listing(shop.ann, courriel)
    expect shop.ann.send(press) fails e and e.code == "stale_list"
    expect listing(shop.ann, courriel) == before
  })
}

test "a translation that has gained the text since the list is left alone" with scenarios {
  play(() => {
    shop = open_replacement_shop()
    press = pressing(shop, courriel)
    _ = shop.bo.send(shop.saving("fr", "back", "Retour aux e-mails"))
    shop.ann.send(press)
    expect shop.french() == after_replacing[..4] + [Text("Retour aux e-mails by bo")]
  })
}

test "only today's translators of a language can press" with scenarios {
  play(() => {
    shop = open_replacement_shop()
    press = pressing(shop, courriel)
    expect shop.admin.send(press) fails e and e.kind is :forbidden
    expect anonymous().send(press) fails e and e.kind is :signed_out
    assign(shop.admin, "fr", [])
    expect shop.ann.send(press) fails e and e.kind is :forbidden
    expect shop.french() == before_replacing
  })
}

test "of two presses and an edit that race, just one is kept, and all of it" with scenarios {
  set_time_limit(120s)
  play(() => {
    shop = open_replacement_shop()
    (press, typing) = (pressing(shop, courriel), shop.saving("fr", "send", "Écrire un e-mail"))
    replies = simulate(only: [], () => tasks.map_index(3, i => match i {
      0 => shop.ann.post_call(press)
      1 => shop.bo.post_call(press)
      else => shop.bo.post_call(typing)
    }))

    expect replies.count(it => it.status() == 200) == 1
    expected: List<Text> = match replies.find_where(it => it.status() == 200) else never {
      0 => after_replacing
      1 => after_replacing.map(it => it.replace("by ann", "by bo"))
      else => [Text("Écrire un e-mail by bo")] + before_replacing[1..]
    }

    expect shop.french() == expected
  })
}

test "a press saves all or none, even if the server crashes or its disk fails" with scenarios {
  set_time_limit(120s)
  play(() => {
    shop = open_replacement_shop()
    (same_call, press) = (shop.ann.with_header("idempotency-key", "k1"), pressing(shop, courriel))
    _ = simulate(() => same_call.post_call(press))
    expect shop.french() == before_replacing or shop.french() == after_replacing
    same_call.send(press)
    expect shop.french() == after_replacing
  })
}
