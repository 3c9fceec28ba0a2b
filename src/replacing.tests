import server/scenarios { TestClient, anonymous }
import ./mailroom { french, french_before, open_mailroom }
import ./main { play }
import ./messages { rewrite }
import ./shop { Shop }

const courriel = Terms { find: "e-mail", replacement: "courriel" }

fn listing(client: TestClient, terms: Terms) -> List<Found> {
  client.send(Server.replacing.list("fr", terms))
}

// What Ann is shown.
fn shown(shop: Shop, find: Text, replacement: Text) -> List<Text> {
  listing(shop.ann, Terms { find, replacement }).map(it => match it.outcome {
    :ready => "{it.name}: {it.would_read else never}"
    :skipped(reason) => "{it.name} is skipped: {reason}"
  })
}

// ## Listing

test "every occurrence is replaced from the left, and what's put in isn't searched again" {
  expect replaced("aaaaa", Terms { find: "aa", replacement: "b" }) == "bba"
  expect replaced("aabb", Terms { find: "ab", replacement: "" }) == "ab"
  expect replaced("a a", Terms { find: "a", replacement: "aa" }) == "aa aa"
}

test "the list has each translation with the text, by name, and changes nothing" with scenarios {
  play(() => {
    shop = open_mailroom()
    expect shown(shop, "e-mail", "courriel") == [
      "limit: Un courriel par jour, pas un courriel de plus",
      "send: Envoyer un courriel",
      `sent: courriel envoyé à {email}`,
    ]

    expect listing(shop.ann, courriel)[1].listed.text == "Envoyer un e-mail"
    expect french(shop) == french_before
  })
}

test "matching is plain and exact, and looks only at the language's translations" with scenarios {
  play(() => {
    shop = open_mailroom()
    expect shown(shop, " un", "")
      == ["limit: Un e-mail par jour, pas e-mail de plus", "send: Envoyer e-mail"]
    for absent in [
      ".",
      "Send",
      "senden",
      "retour",
      "envoye ",
      "envoye\u{301}",
      "un  e",
      "E-mail ",
    ] {
      expect shown(shop, absent, "x") == []
    }
  })
}

test "one that the workbench would refuse is skipped, with its reason" with scenarios {
  play(() => {
    shop = open_mailroom()
    expect shown(shop, "mail", "mél") == [
      "email: E-mél",
      "limit: Un e-mél par jour, pas un e-mél de plus",
      "send: Envoyer un e-mél",
      `sent is skipped: Keep {email} as it is, so that the product can fill it in.`,
    ]

    expect shown(shop, "Retour", `{x}`)
      == [`back is skipped: The original has no {x}, so the product couldn't fill it in.`]
    for text in [Text(""), "\u{a0}", "é".repeat(2_001), "😀".repeat(2_001)] {
      expect shown(shop, "Retour", text)
        == ["back is skipped: Enter a translation of up to 2,000 characters."]
    }

    expect shown(shop, "Retour", "😀".repeat(2_000)) == ["back: {"😀".repeat(2_000)}"]
  })
}

test "a result that would fill the memory is skipped without being made" with scenarios {
  play(() => {
    shop = open_mailroom()
    shop.translate("fr", "back", "z".repeat(2_000))
    [found] = listing(shop.ann, Terms { find: "z", replacement: "y".repeat(500_000) }) else never
    expect found.would_read is none and found.outcome is :skipped(_)
  })
}

test "an outdated translation is listed, but skipped" with scenarios {
  play(() => {
    shop = open_mailroom()
    rewrite(shop.admin, shop.id("back"), "Go home")
    expect shown(shop, "Retour", "Revenir") == [
      "back is skipped: The original has been rewritten. Open it, and read the new wording first.",
    ]
    expect shown(shop, "Retour", "")
      == ["back is skipped: Enter a translation of up to 2,000 characters."]
  })
}

test "a list needs something to replace, and one of the language's translators" with scenarios {
  play(() => {
    shop = open_mailroom()
    expect shown(shop, "", "x") fails e and e.message == "Enter the text to find."
    expect shown(shop, "e-mail", "e-mail") fails e
      and e.message == "That's the same as the text to find."
    expect listing(shop.admin, courriel) fails e and e.kind is :forbidden
    expect shop.ann.send(Server.replacing.list("de", courriel)) fails e and e.kind is :forbidden
    expect listing(anonymous(), courriel) fails e and e.kind is :signed_out
  })
}
