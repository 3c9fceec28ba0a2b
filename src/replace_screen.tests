// Finding and replacing through the page.
import test_tabs { BrowserTab, css, role }
import server/scenarios { becomes_true, wait }
import ./main { play }
import ./helpers/keyboard { tabs_to }
import ./helpers/product { add_message, assign, rewrite }
import ./helpers/replacement_shop { after_replacing, before_replacing, open_replacement_shop }
import ./helpers/shop { Shop }

with scenarios

fn list(tab: BrowserTab, find: Str, replacement: Str) {
  tab.type("Find", find)
  tab.type("Replace with", replacement)
  tab.click("List the changes")
}

// Ann's tab, once it shows the list.
fn open_list(shop: Shop, find: Str, replacement: Str) -> BrowserTab {
  tab = shop.ann.open_tab("/translate/fr")
  tab.click("Find and replace")
  list(tab, find, replacement)
  tab
}

fn rows(tab: BrowserTab) -> List<Text> {
  tab.texts(css("tbody td")).chunks(4).map(it => it.join("|"))
}

test "a list shows each change, and one press saves them" with test_tabs {
  play(() => {
    shop = open_replacement_shop()
    tab = open_list(shop, "e-mail", "courriel")
    expect rows(tab) == [
      "limit|Un e-mail par jour, pas un e-mail de plus|Un courriel par jour, pas un courriel de plus|Ready",
      "send|Envoyer un e-mail|Envoyer un courriel|Ready",
      `sent|e-mail envoyé à {email}|courriel envoyé à {email}|Ready`,
    ]

    expect tab.is_visible("3 translations would change.") and shop.french() == before_replacing
    expect tab.attribute("Change 3 translations", "aria-busy") is none
    tab.click("Change 3 translations")
    expect tab.is_visible("Changed 3 translations.") and shop.french() == after_replacing
    expect tab.address() == "/translate/fr"
  })
}

test "on a phone, a list explains what's skipped, and a keyboard saves the rest" with test_tabs {
  play(() => {
    shop = open_replacement_shop()
    tab = shop.ann.open_tab("/translate/fr")
    tab.resize(360, 800)
    expect not tab.overflows_horizontally(css("html"))
    tab.press_in("Find and replace", "enter")
    expect tab.is_focused("Find")
    tab.type("Find", "mail")
    tab.type("Replace with", "mél")
    tab.press("enter")
    expect tab.has_text(css(":focus"), "3 translations would change. 1 is skipped.")
    expect tab.texts(css("tbody a")) == ["email", "limit", "send", "sent"]
    expect rows(tab)[3]
      .ends_with(`|Skipped Keep {email} as it is, so that the product can fill it in.`)
    expect not tab.overflows_horizontally(css("html")) and tabs_to(tab, "Change 3 translations")
    tab.press("enter")
    expect tab.is_visible("Changed 3 translations.")
    expect shop.french()[3] == "E-mél by ann" and shop.french()[1] == before_replacing[1]
  })
}

test "the page says when there's nothing to save, and keeps a term's spaces" with test_tabs {
  play(() => {
    shop = open_replacement_shop()
    tab = open_list(shop, "Retour", "")
    expect tab.is_visible("There's nothing to save. 1 is skipped.")
    expect rows(tab) == ["back|Retour||Skipped Enter a translation of up to 2,000 characters."]
    expect tab.count(css("button.primary")) == 0
    for absent in [".", "Send"] {
      list(tab, absent, "")
      expect tab.is_visible("No translation has that text.") and rows(tab) == []
    }

    list(tab, "", "courriel")
    expect tab.is_visible("Enter the text to find.")
    list(tab, "e-mail", "e-mail")
    expect tab.is_visible("That's the same as the text to find.")
    list(tab, " ", "_")
    expect tab.is_visible("3 translations would change.")

    list(tab, " un", "")
    tab.click("Change 2 translations")
    expect shop.french()[0] == "Envoyer e-mail by ann"
    expect shop.french()[2] == "Un e-mail par jour, pas e-mail de plus by ann"
  })
}

test "a press saves every page of the list, even while it shows only what's skipped"
    with test_tabs {
  set_time_limit(120s)
  play(() => {
    shop = open_replacement_shop()
    for number in 10..35 {
      _ = add_message(shop.admin, "more{number}", "More", [])
      shop.translate("fr", "more{number}", "Plus de mails")
    }

    tab = open_list(shop, "mail", "mél")
    expect rows(tab).size == 25 and not tab.texts(css("tbody a")).has("send")
    tab.click("Filter by Outcome")
    tab.click(role(:checkbox, "Skipped"))
    tab.press("escape")
    expect tab.texts(css("tbody a")) == ["sent"]
    tab.click("Change 28 translations")
    expect shop.french()[0] == "Envoyer un e-mél by ann"
    expect shop.entry("fr", "more34").saved?.text == "Plus de méls"
  })
}

test "a double press or a lost reply replaces once" with test_tabs {
  set_time_limit(120s)
  play(() => {
    shop = open_replacement_shop()
    tab = open_list(shop, "e-mail", "e-mail pro")
    tab.set_network(each(:ok, :lost_reply(1), :late_reply(5s), :repeat(5s)))
    tab.double_click("Change 3 translations")
    expect becomes_true(10s, () => tab.is_visible("Changed 3 translations."))
    wait(1m)
    expect shop.french()[0] == "Envoyer un e-mail pro by ann" and rows(tab) == []
  })
}

test "a stale press brings a fresh list, which a double press can't save" with test_tabs {
  play(() => {
    shop = open_replacement_shop()
    tab = open_list(shop, "e-mail", "courriel")
    _ = shop.bo.send(shop.saving("fr", "send", "Écrire un e-mail"))
    wait(5s)
    tab.click("Change 3 translations")
    expect tab.has_text(css(":focus"), "Nothing was saved")
    expect shop.french() == [Text("Écrire un e-mail by bo")] + before_replacing[1..]
    expect rows(tab)[1] == "send|Écrire un e-mail|Écrire un courriel|Ready"
    expect tab.is_disabled("Change 3 translations")
    wait(1s)
    tab.click("Change 3 translations")
    expect shop.french() == [Text("Écrire un courriel by ann")] + after_replacing[1..]
  })
}

test "every fresh list is held for a second, and not just the first" with test_tabs {
  play(() => {
    shop = Shop.empty()
    _ = add_message(shop.admin, "send", "Send an email", [])
    shop.translate("fr", "send", "Envoyer un e-mail")
    tab = open_list(shop, "e-mail", "courriel")
    expect tab.is_enabled("Change 1 translation")
    for verb in ["Écrire", "Lire"] {
      _ = shop.bo.send(shop.saving("fr", "send", "{verb} un e-mail"))
      tab.click("Change 1 translation")
      expect rows(tab) == ["send|{verb} un e-mail|{verb} un courriel|Ready"]
      expect tab.has_text(css(":focus"), "Nothing was saved")
      wait(500ms)
      expect tab.is_disabled("Change 1 translation")
      wait(1500ms)
    }

    tab.click("Change 1 translation")
    expect shop.entry("fr", "send").saved?.text == "Lire un courriel"
  })
}

test "a press changes only what was listed as ready, whatever happens meanwhile" with test_tabs {
  play(() => {
    shop = open_replacement_shop()
    rewrite(shop.admin, shop.id("send"), "Write an email")
    tab = open_list(shop, "e-mail", "courriel")
    expect rows(tab)[1].contains("|Skipped The original has been rewritten.")
    rewrite(shop.admin, shop.id("send"), "Send an email")
    _ = shop.bo.send(shop.saving("fr", "back", "Retour aux e-mails"))
    wait(5s)
    tab.click("Change 2 translations")
    expect shop.french()
      == before_replacing[..1] + after_replacing[1..4] + [Text("Retour aux e-mails by bo")]
  })
}

test "typing drops the list, and cancelling saves nothing" with test_tabs {
  play(() => {
    shop = open_replacement_shop()
    tab = open_list(shop, "e-mail", "couriel")
    tab.type("Replace with", "courriel")
    expect rows(tab) == [] and not tab.is_visible("Change 3 translations")
    tab.click("List the changes")
    tab.click("Cancel")
    expect tab.address() == "/translate/fr" and shop.french() == before_replacing
  })
}

test "only today's translators of a language are offered it, or can press" with test_tabs {
  play(() => {
    shop = open_replacement_shop()
    outsider = shop.admin.open_tab("/translate/fr")
    expect not outsider.is_visible("Find and replace")
    outsider.visit("/translate/fr/replace")
    expect outsider.screen().contains("You don't translate") and outsider.count(css("form")) == 0

    tab = open_list(shop, "e-mail", "courriel")
    assign(shop.admin, "fr", [])
    tab.click("Change 3 translations")
    expect tab.screen().contains("You don't translate French.")
      and shop.french() == before_replacing
  })
}

test "typing while a press is on its way doesn't hide what became of it" with test_tabs {
  play(() => {
    shop = open_replacement_shop()
    tab = open_list(shop, "e-mail", "courriel")
    is_stale = each(false, true)
    if is_stale { shop.translate("fr", "send", "Écrire un e-mail") }
    tab.set_network(:offline)
    tab.click("Change 3 translations")
    tab.press_in("Replace with", "s")
    tab.set_network(:ok)
    told = if is_stale { "Nothing was saved" } else { "Changed 3 translations." }
    expect becomes_true(10s, () => tab.screen().contains(told))
  })
}
