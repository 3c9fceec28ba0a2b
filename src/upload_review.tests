// Uploading a spreadsheet through the page.
import calls { Seen }
import test_tabs { BrowserTab, css, role }
import server/scenarios { becomes_true, wait }
import ./main { play }
import ./translations
import ./helpers/keyboard { tabs_to }
import ./helpers/product { add_message, assign, rewrite }
import ./helpers/sheet_shop { after_upload, before_upload, by_hand, filled_in, open_sheet_shop }
import ./helpers/shop { Shop }
import ./helpers/spreadsheets { download }

with scenarios

fn choose(tab: BrowserTab, name: Str, file: [u8]) {
  tab.add_file(name, "text/csv", file)
  tab.type("Upload", name)
}

// Ready, unchanged, blank, unknown, rewritten, conflict and invalid.
fn counts(tab: BrowserTab) -> Text { tab.texts(css(".stats dd")).join(" ") }

test "a review lists the ready rows, and one press saves them" with test_tabs {
  play(() => {
    shop = open_sheet_shop()
    tab = shop.bo.open_tab("/translate/fr")
    choose(tab, "fr.csv", filled_in(shop))
    expect tab.is_visible("3 rows are ready, and would make 3 more screens whole.")
    expect tab.texts(css(".stats dt")).join(" ")
      == "Ready Unchanged Blank Unknown Rewritten Conflict Invalid"
    expect counts(tab) == "3 0 0 0 0 0 0" and shop.french() == before_upload
    expect tab.texts(css("#ready tbody td")).join("|")
      == `pay|2|Pay|Payer|Acheter|hello|3|Hi {name}|Salut {name}||sale|4|-20% today|Soldes|`

    expect tab.attribute("Save 3 translations", "aria-busy") is none
    tab.set_network(:lost_reply(1))
    tab.click("Save 3 translations")
    expect becomes_true(10s, () => tab.is_visible("Saved 3 translations."))
    expect tab.is_visible("All caught up") and shop.french() == after_upload
  })
}

test "on a phone, a review explains each problem, and a keyboard saves the rest" with test_tabs {
  play(() => {
    shop = open_sheet_shop()
    tab = shop.bo.open_tab("/translate/fr")
    tab.resize(360, 800)
    expect tabs_to(tab, "Upload") and not tab.overflows_horizontally(css("html"))
    choose(tab, "fr.csv", by_hand)
    expect tab.is_visible("1 row is ready, and would make no more screens whole.")
    expect counts(tab) == "1 0 0 1 0 2 1" and not tab.overflows_horizontally(css("html"))
    expect tab.texts(css("#problems tbody td:not(:last-child)")).join(" ")
      == "pay 2 Conflict hello 3 Invalid help 4 Unknown back 6 Conflict"
    expect tab.texts(css("#problems dd")) == ["Acheter", "Payer", "Retour", "Précédent"]
    expect tab.is_visible(`Keep {name} as it is, so that the product can fill it in.`)
    expect tab.texts(css("#problems tbody a")) == ["pay", "hello", "back"]

    tab.press_in(role(:link, "back"), "enter")
    expect tab.address() == "/translate/fr/{shop.id("back")}"
    tab.press_in("Go back to its review", "enter")
    expect tabs_to(tab, "Save 1 translation")
    tab.press("enter")
    expect shop.french() == ["Soldes by bo", "none", "Retour by ann", "Acheter by ann"]
  })
}

test "a stale save brings a fresh review, which a double press can't save" with test_tabs {
  play(() => {
    shop = open_sheet_shop()
    tab = shop.bo.open_tab("/translate/fr")
    choose(tab, "fr.csv", filled_in(shop))
    rewrite(shop.admin, shop.id("pay"), "Pay later")
    tab.click("Save 3 translations")
    expect tab.has_text(css("p:focus"), "Nothing was saved") and shop.french() == before_upload
    expect tab.is_visible("2 rows are ready, and would make 1 more screen whole.")
    expect counts(tab) == "2 0 0 0 1 0 0" and tab.texts(css("#problems dd")) == ["Pay later", "Pay"]
    expect tab.is_disabled("Save 2 translations")
    wait(1s)
    tab.click("Save 2 translations")
    expect shop.french()
      == ["Soldes by bo", `Salut {name} by bo`, "Retour by ann", "Acheter by ann"]
  })
}

test "every fresh review is held for a second, and not just the first" with test_tabs {
  play(() => {
    shop = Shop.empty()
    pay = add_message(shop.admin, "pay", "Pay", [])
    send = add_message(shop.admin, "send", "Send", [])
    tab = shop.bo.open_tab("/translate/fr")
    choose(tab, "fr.csv", "name,original,fr\npay,Pay,Payer\nsend,Send,Envoyer")
    expect tab.is_enabled("Save 2 translations")

    rewrite(shop.admin, pay, "Pay now")
    tab.click("Save 2 translations")
    expect_held_review(tab, "send")

    rewrite(shop.admin, pay, "Pay")
    rewrite(shop.admin, send, "Send now")
    tab.click("Save 1 translation")
    expect_held_review(tab, "pay")

    tab.click("Save 1 translation")
    expect shop.entry("fr", "pay").saved?.text == "Payer" and shop.entry("fr", "send").saved is none
  })
}

// This takes two seconds.
fn expect_held_review(tab: BrowserTab, only_ready: Text) {
  expect tab.texts(css("#ready code")) == [only_ready]
  expect tab.has_text(css("p:focus"), "Nothing was saved")
  wait(500ms)
  expect tab.is_disabled("Save 1 translation")
  wait(1500ms)
}

test "a translation that was removed since the download isn't put back" with test_tabs {
  play(() => {
    shop = open_sheet_shop()
    file = download(shop.bo, :everything)
    shop.ann.send(Server.translations.remove("fr", shop.id("back"), Seen.of("Retour")))
    tab = shop.bo.open_tab("/translate/fr")
    choose(tab, "fr.csv", file)
    expect counts(tab) == "0 0 3 0 0 1 0"
    expect tab.texts(css("#problems dd, #problems q")) == ["No translation", "Retour", "Retour"]
    tab.reload()
    expect tab.is_visible("There's no upload to review")
  })
}

test "a row that has become ready since the review isn't saved" with test_tabs {
  play(() => {
    shop = open_sheet_shop()
    file = filled_in(shop)
    rewrite(shop.admin, shop.id("pay"), "Pay later")
    tab = shop.bo.open_tab("/translate/fr")
    choose(tab, "fr.csv", file)
    rewrite(shop.admin, shop.id("pay"), "Pay")
    tab.click("Save 2 translations")
    expect shop.french()
      == ["Soldes by bo", `Salut {name} by bo`, "Retour by ann", "Acheter by ann"]
  })
}

test "a refused file, an untouched one and a cancelled one save nothing" with test_tabs {
  play(() => {
    shop = open_sheet_shop()
    tab = shop.bo.open_tab("/translate/fr")
    choose(tab, "big.csv", "name,original,fr" + "\n".repeat(20_000_000))
    expect tab.is_visible("big.csv is too large. A file can be up to 20 MB.")
    refusal = "The header, in row 1, has no “fr” column."
    choose(tab, "de.csv", "name,original,de")
    expect tab.is_visible(refusal)

    choose(tab, "untouched.csv", download(shop.bo, :everything))
    expect tab.is_visible("There's nothing to save.") and counts(tab) == "0 1 3 0 0 0 0"
    expect tab.texts(css("main button")) == ["Cancel"]
    tab.click("Cancel")
    expect not tab.is_visible(refusal)

    choose(tab, "fr.csv", filled_in(shop))
    tab.click("Cancel")
    expect not tab.is_visible("Go back to its review") and shop.french() == before_upload
  })
}

test "only today's translators of a language can upload to it, or save" with test_tabs {
  play(() => {
    shop = open_sheet_shop()
    expect not shop.admin.open_tab("/translate/fr").is_visible("Upload")
    tab = shop.bo.open_tab("/translate/fr")
    choose(tab, "fr.csv", filled_in(shop))
    assign(shop.admin, "fr", [])
    tab.click("Save 3 translations")
    expect tab.screen().contains("You don't translate French.") and shop.french() == before_upload
  })
}
