import calls { ExportCall }
import tasks
import test_tabs { css, role }
import server/scenarios { TestClient, kill, start }
import ./main { play }
import ./helpers/accounts { joined, signed_in }
import ./helpers/product { add_languages, language, redirecting }
import ./helpers/shop { Shop }

fn chain(client: TestClient, tag: Str) -> List<Text> {
  language(client, tag).chain.map(it => it.tag)
}

test "a changed chain is the same after a restart" with scenarios {
  play(() => {
    admin = signed_in("admin")
    add_languages(admin)
    _ = admin.send(redirecting(admin, "fr", "de"))
    kill()
    start([])
    expect chain(admin, "fr-CA") == ["fr-CA", "fr", "de", "en"]
  })
}

test "a chain that wouldn't end with the original is refused, with the reason" with scenarios {
  play(() => {
    admin = signed_in("admin")
    add_languages(admin)
    expect admin.send(redirecting(admin, "fr", "fr-CA")) fails e
      and e.message == "That would make a loop, since Canadian French leads back to French."
    expect admin.send(redirecting(admin, "fr", "fr")) fails e and e.message.contains("a loop")
    expect admin.send(redirecting(admin, "fr", none)) fails e and e.message == "Choose a fallback."
    expect admin.send(redirecting(admin, "fr", "xx")) fails e and e.message.contains("removed")
    expect admin.send(redirecting(admin, "en", "fr")) fails e and e.message.contains("no fallback")
  })
}

test "of two developers who each make half of a loop, only one succeeds" with scenarios {
  play(() => {
    (admin, dev) = (signed_in("admin"), joined("dev", :developer))
    add_languages(admin)
    halves = [
      (copy admin, redirecting(admin, "fr", "de")),
      (copy dev, redirecting(dev, "de", "fr-CA")),
    ]
    simulate(only: [], () => {
      replies = tasks.map_index(2, i => halves[i].0.post_call(halves[i].1))
      expect replies.count(reply => reply.status() == 200) == 1
      expect replies.count(reply => reply.contains("That would make a loop")) == 1
    })
  })
}

test "no two languages share a tag or a name" with scenarios {
  play(() => {
    admin = signed_in("admin")
    add_languages(admin)
    expect admin.send(Server.languages.add("fr", "Gallic", "en")) fails e and e.field == "tag"
    expect admin.send(Server.languages.add("fr-BE", "french", "fr")) fails e and e.field == "name"
  })
}

test "the original can be replaced only while it's alone" with scenarios {
  play(() => {
    admin = signed_in("admin")
    admin.send(Server.languages.replace_original("sv", "Swedish"))
    admin.send(Server.languages.add("en", "English", "sv"))
    expect chain(admin, "en") == ["en", "sv"]
    expect admin.send(Server.languages.replace_original("da", "Danish")) fails e
      and e.kind is :invalid
  })
}

test "a language isn't removed from the middle of a chain, or with unseen work" with scenarios {
  play(() => {
    admin = Shop().admin
    expect admin.send(Server.languages.remove("en", Seen.of(0))) fails e and e.kind is :invalid
    expect admin.send(Server.languages.remove("fr", Seen.of(3))) fails e
      and e.message == "Canadian French falls back on French. Change that first."
    expect admin.send(Server.languages.remove("fr-CA", Seen.of(0))) fails e
      and e.code == "changed_elsewhere"
  })
}

// ## Through the page

test "a developer adds a language, and gives it a fallback and a translator"
    with scenarios, test_tabs {
  play(() => {
    (admin, ann) = (signed_in("admin"), joined("ann"))
    add_languages(admin)
    tab = admin.open_tab("/languages")
    tab.click("Add a language")
    tab.type("Its name", "Swiss German")
    tab.type("Its tag", "de_ch")
    tab.type("Its fallback", "German")
    tab.click("Add")
    expect tab.is_visible("Enter a tag such as fr, pt-BR or zh-Hant.")
    tab.type("Its tag", "de-CH")
    tab.click("Add")
    expect tab.texts(css(".chain .badge")) == ["Swiss German", "German", "English"]

    tab.type("Falls back on", "Canadian French")
    tab.type("Translators", "an")
    tab.click(role(:option, "ann"))
    tab.click("Save")
    hers = ann.open_tab("/languages?tag=de-CH")
    expect hers.texts(css(".chain .badge"))
      == ["Swiss German", "Canadian French", "French", "English"]
    expect hers.is_visible("Translated by ann.")
    expect not hers.is_visible("Save") and not hers.is_visible("Add a language")
  })
}

test "a fallback that would loop can't be chosen" with scenarios, test_tabs {
  play(() => {
    admin = signed_in("admin")
    add_languages(admin)
    tab = admin.open_tab("/languages?tag=fr")
    expect tab.texts(css("option[disabled]")) == ["Canadian French (would loop)"]
  })
}

test "a language that's removed and added again starts with nothing" with scenarios, test_tabs {
  play(() => {
    shop = Shop()
    tab = shop.admin.open_tab("/languages?tag=fr-CA")
    tab.click("Remove")
    expect tab.is_visible("1 translation will go too. This can't be undone.")
    tab.click("Remove it")
    shop.admin.send(Server.languages.add("fr-CA", "Canadian French", "fr"))
    added = language(shop.admin, "fr-CA")
    expect added.translation_count == 0 and added.translator_names.is_empty()
    expect language(shop.admin, "fr").translation_count == 3
  })
}

test "a new desk's developer says which language the product is written in"
    with scenarios, test_tabs {
  play(() => {
    tab = signed_in("admin").open_tab("/languages")
    tab.type("Name", "Swedish")
    tab.type("Tag", "sv")
    tab.click("Set the original")
    expect tab.texts(css("h2")) == ["Swedish sv"]
  })
}
