// The translators' workbench, through the page.
import test_tabs { BrowserTab, css, role }
import server/scenarios { becomes_true, wait }
import ./languages
import ./main { play }
import ./helpers/accounts { id_of, joined }
import ./helpers/product { add_message, assign, rewrite }
import ./helpers/shop { Shop }

with scenarios

fn open_original(tab: BrowserTab) -> Text { tab.texts(css(".original")).join("") }

test "a translator works down their queue until nothing is left" with test_tabs {
  play(() => {
    tab = Shop().ann.open_tab("/translate")
    expect tab.texts(css(".choices a")) == ["Canadian French", "French"]
    tab.click("French")
    expect tab.texts(css(".queue strong")) == [`Total: {amount}`, "Thank you", "Coming soon"]
    expect tab.texts(css(".queue small"))
      == ["Holds back 2 screens, would complete 1", "Holds back 1 screen", "On no screen"]
    expect tab.texts(css(".contexts a")) == ["Checkout", "Receipt"]
    expect tab.texts(css(".marked")) == [`Total: {amount}`, `Total: {amount}`]

    tab.type("In French", "Total")
    tab.click("Save and go on")
    expect tab.is_visible(`Keep {amount} as it is, so that the product can fill it in.`)
    tab.type("In French", `Total : {amount}`)
    tab.click("Save and go on")
    expect open_original(tab) == "Thank you" and tab.is_focused("In French")
    expect tab.texts(role(:tab)) == ["To do (2)", "Done (4)"]
    for text in ["Merci", "Bientôt"] {
      tab.type("In French", text)
      tab.press("ctrl+enter")
    }

    expect tab.is_visible("All caught up")
  })
}

test "a rewrite that arrives while someone types has to be read before they save" with test_tabs {
  play(() => {
    shop = Shop()
    tab = shop.bo.open_tab("/translate/de/{shop.id("pay")}")
    tab.type("In German", "Jetzt zahlen")
    rewrite(shop.admin, shop.id("pay"), "Pay later")
    expect becomes_true(2s, () => tab.is_visible("The original has just been rewritten"))
    expect tab.is_disabled("Save and go on") and tab.value("In German") == "Jetzt zahlen"
    for _ in 0..2 { tab.press_in("In German", "ctrl+enter") }
    expect shop.entry("de", "pay").status is :missing

    wait(1s)
    tab.click("I've read the new wording")
    expect tab.value("In German") == "Jetzt zahlen"
    tab.type("In German", "Später zahlen")
    tab.click("Save and go on")
    expect shop.entry("de", "pay").status is :current
  })
}

test "typing for a rewrite that's then undone doesn't pass for the old wording" with test_tabs {
  play(() => {
    shop = Shop()
    tab = shop.bo.open_tab("/translate/de/{shop.id("pay")}")
    rewrite(shop.admin, shop.id("pay"), "Pay later")
    expect becomes_true(2s, () => open_original(tab) == "Pay later")
    for letter in "bald".chars { tab.press_in("In German", "{letter}") }
    rewrite(shop.admin, shop.id("pay"), "Pay now")
    expect becomes_true(2s, () => open_original(tab) == "Pay now")
    tab.press("ctrl+enter")
    expect shop.entry("de", "pay").status is :missing
  })
}

// Each letter is typed under the original that's just that letter, and each hint reads the same.
test "only what was entered under an original is saved for it without a question" with test_tabs {
  set_time_limit(120s)
  (rewrites, uses_hint, reloads) = (each("b", "ba", "bca"), each(false, true), each(false, true))
  play(() => {
    shop = Shop()
    rewrite(shop.admin, shop.id("pay"), "a")
    tab = shop.ann.open_tab("/translate/fr-CA/{shop.id("pay")}")
    tab.type("In Canadian French", "a")
    for letter in rewrites.chars {
      original: Text = "{letter}"
      rewrite(shop.admin, shop.id("pay"), original)
      shop.translate("fr", "pay", original)
      wait(2s)
      expect open_original(tab) == original
      if original == "a" { continue }
      tab.press_in("In Canadian French", original)
      if uses_hint and tab.is_enabled("Start from French") { tab.click("Start from French") }
    }

    if reloads { tab.reload() }
    tab.press_in("In Canadian French", "ctrl+enter")
    expected: Text? = if rewrites.ends_with("a") { "a" } else { none }
    expect shop.entry("fr-CA", "pay").saved?.text == expected
  })
}

test "a save that a rewrite overtakes is refused, and what was typed stays" with test_tabs {
  play(() => {
    shop = Shop()
    tab = shop.bo.open_tab("/translate/de/{shop.id("pay")}")
    tab.type("In German", "Jetzt zahlen")
    tab.set_network(:late_request(5s))
    tab.click("Save and go on")
    rewrite(shop.admin, shop.id("pay"), "Pay later")
    wait(20s)
    expect tab.has_text(css("form"), "so this wasn't saved")
    expect tab.value("In German") == "Jetzt zahlen" and shop.entry("de", "pay").status is :missing
  })
}

test "a reload brings typing back only under the original that it was for" with test_tabs {
  play(() => {
    shop = Shop()
    tab = shop.bo.open_tab("/translate/de/{shop.id("pay")}")
    tab.type("In German", "Jetzt zahlen")
    tab.reload()
    expect tab.value("In German") == "Jetzt zahlen"
    rewrite(shop.admin, shop.id("pay"), "Pay later")
    tab.reload()
    expect open_original(tab) == "Pay later" and tab.value("In German") == ""
  })
}

test "an outdated translation shows what changed, and can be saved as it is" with test_tabs {
  play(() => {
    shop = Shop()
    rewrite(shop.admin, shop.id("pay"), "Pay today")
    tab = shop.ann.open_tab("/translate/fr/{shop.id("pay")}")
    expect tab.has_text(css(".rewrite del"), "now") and tab.has_text(css(".rewrite ins"), "today")
    tab.click("Save and go on")
    expect shop.entry("fr", "pay").status is :current
      and shop.entry("fr", "pay").saved?.text == "Payer"
  })
}

// Opens one of two outdated translations, and updates it. Saving leads to the other, "pay".
fn open_two_outdated(shop: Shop) -> BrowserTab {
  rewrite(shop.admin, shop.id("basket"), "Your bag")
  rewrite(shop.admin, shop.id("pay"), "Pay later")
  shop.translate("fr", "thanks", "Merci")
  tab = shop.ann.open_tab("/translate/fr/{shop.id("basket")}")
  tab.type("In French", "Votre sac")
  tab
}

test "pressing the shortcut twice doesn't confirm the next translation unread" with test_tabs {
  play(() => {
    shop = Shop()
    tab = open_two_outdated(shop)
    for _ in 0..2 { tab.press("ctrl+enter") }
    expect shop.entry("fr", "basket").status is :current
    expect shop.entry("fr", "pay").status is :outdated
  })
}

test "no press confirms a translation before there's been time to read it" with test_tabs {
  set_time_limit(120s)
  uses_mouse = each(true, false)

  // The mouse's pause is shorter, since the clock also moves while its button is down.
  short_pause = if uses_mouse { 200ms } else { 800ms }
  pause = each(0s, short_pause, 2s)
  play(() => {
    shop = Shop()
    tab = open_two_outdated(shop)
    tab.hover("Save and go on")
    for _ in 0..2 {
      if uses_mouse {
        tab.pointer_down()
        tab.pointer_up()
      } else {
        tab.press("ctrl+enter")
      }

      wait(pause)
    }

    expect shop.entry("fr", "basket").status is :current
    expect (shop.entry("fr", "pay").status is :current) == (pause > 1s)
  })
}

test "a translator is asked before they replace what another has just saved" with test_tabs {
  play(() => {
    shop = Shop()
    tab = shop.bo.open_tab("/translate/fr/{shop.id("pay")}")
    tab.type("In French", "Régler")
    shop.translate("fr", "pay", "Acheter")
    wait(2s)
    tab.click("Save")
    expect shop.entry("fr", "pay").saved?.text == "Acheter"
    tab.click("Keep mine")
    tab.click("Save")
    expect shop.entry("fr", "pay").saved?.text == "Régler"
  })
}

test "a translator starts from the fallback, and later finds and removes it" with test_tabs {
  play(() => {
    shop = Shop()
    tab = shop.ann.open_tab("/translate/fr-CA")
    tab.click("Start from French")
    tab.click("Save and go on")
    expect not tab.is_visible("Start from French") and not tab.is_visible("Start from English")

    tab.click("Done (2)")
    tab.type("Search", "retour")
    tab.click(css(".queue a"))
    tab.click("Remove")
    tab.click("Remove it")
    expect shop.entry("fr-CA", "back").status is :missing and tab.value("In Canadian French") == ""
  })
}

test "the start that's offered is the nearest current translation along the chain" with test_tabs {
  play(() => {
    shop = Shop.empty()
    for (tag, name, fallback) in [
      ("es", "Spanish", "en"),
      ("pt", "Portuguese", "es"),
      ("pt-BR", "Brazilian Portuguese", "pt"),
    ] {
      shop.admin.send(Server.languages.add(tag, name, fallback))
      assign(shop.admin, tag, [id_of(shop.admin, "ann")])
    }

    pay = add_message(shop.admin, "pay", "Buy", [])
    shop.translate("pt", "pay", "Comprar")
    rewrite(shop.admin, pay, "Pay")
    shop.translate("es", "pay", "Pagar")
    tab = shop.ann.open_tab("/translate/pt-BR/{pay}")
    expect tab.texts(css(".hint button, .hint .words")) == ["Start from Spanish", "Pagar"]

    rewrite(shop.admin, pay, "Buy")
    tab.reload()
    expect tab.texts(css(".hint button, .hint .words")) == ["Start from Portuguese", "Comprar"]
  })
}

test "someone else's language can be read but not written" with test_tabs {
  play(() => {
    shop = Shop()
    tab = shop.bo.open_tab("/translate/fr-CA/{shop.id("basket")}")
    expect tab.is_visible("Ton panier") and tab.count(css("textarea")) == 0
  })
}

test "someone with no language is told so, and with one goes straight to its queue" with test_tabs {
  play(() => {
    shop = Shop()
    cy = joined("cy")
    expect cy.open_tab("/translate").has_text(css(".empty"), "You don't translate any yet.")
    assign(shop.admin, "de", [id_of(shop.admin, "cy")])
    expect cy.open_tab("/translate").address() == "/translate/de/{shop.id("back")}"
  })
}
