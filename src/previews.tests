import calls { Edit }
import json
import test_tabs { css, role }
import server/scenarios { becomes_true }
import ./languages
import ./main { play }
import ./sample
import ./screens
import ./translations
import ./helpers/accounts { id_of, joined, signed_in }
import ./helpers/product { add_message, assign, redirecting, rewrite, screen_id }
import ./helpers/shop { Shop }

test "a screen falls back as a whole, to the first language that covers it" with scenarios {
  play(() => {
    shop = Shop()
    expect shop.preview("Basket", "fr-CA") == "fr: Votre panier | Retour"
    expect shop.preview("Checkout", "fr-CA") == `en: Total: {amount} | Pay now | Go back`
    expect shop.preview("Basket", "de") == "en: Your basket | Go back"
    shop.translate("fr-CA", "back", "Reviens")
    expect shop.preview("Basket", "fr-CA") == "fr-CA: Ton panier | Reviens"
    _ = shop.admin.send(redirecting(shop.admin, "de", "fr"))
    expect shop.preview("Basket", "de") == "fr: Votre panier | Retour"
  })
}

test "two languages that cover a screen only between them aren't used" with scenarios {
  play(() => {
    shop = Shop()
    shop.translate("fr-CA", "total", `Total : {amount}`)
    expect shop.preview("Checkout", "fr-CA") == `en: Total: {amount} | Pay now | Go back`
  })
}

test "a rewrite sends a screen back along the chain" with scenarios {
  play(() => {
    shop = Shop()
    rewrite(shop.admin, shop.id("back"), "Keep shopping")
    expect shop.preview("Basket", "fr-CA") == "en: Your basket | Keep shopping"
  })
}

test "there's no preview for a language that isn't there" with scenarios {
  play(() => {
    shop = Shop()
    expect shop.preview("Basket", "xx") fails e and e.kind is :not_found
    expect shop.ann.send(Server.previews.all("xx")) fails e and e.kind is :not_found
  })
}

// ## Through the page

test "the gallery shows each screen in one language, and follows a translator's work"
    with scenarios, test_tabs {
  play(() => {
    shop = Shop()
    _ = shop.admin.send(Server.screens.add("Wishlist"))
    tab = shop.bo.open_tab("/screens")
    expect tab.is_visible("English readers get 3 of 3 screens in their own language.")
    expect not tab.is_visible("Add a screen")

    tab.click(role(:tab, "Canadian French"))
    expect tab.texts(css(".gallery h2")) == ["Basket", "Checkout", "Receipt", "Wishlist"]
    expect tab.texts(css(".gallery .status")) == [
      "Falls back to French",
      "Falls back to English",
      "Falls back to English",
      "No messages yet",
    ]
    expect tab.texts(css(".phone p"))[..5]
      == ["Votre panier", "Retour", `Total: {amount}`, "Pay now", "Go back"]

    shop.translate("fr-CA", "back", "Reviens")
    expect becomes_true(2s, () => tab.is_visible("Whole in Canadian French"))
    expect tab.texts(css(".phone [lang=fr-CA]")) == ["Ton panier", "Reviens"]
    expect tab.is_visible("Canadian French readers get 1 of 3 screens in their own language.")
  })
}

test "a preview runs in the direction of the language that it's shown in"
    with scenarios, test_tabs {
  play(() => {
    admin = signed_in("admin")
    admin.send(Server.sample.load())
    tab = admin.open_tab("/screens?language=ar")
    expect tab.count(css(".phone[dir=rtl]")) == 1 and tab.count(css(".phone[dir=ltr]")) == 6
  })
}

test "Dari and Egyptian Arabic run right to left, unless a script says otherwise"
    with scenarios, test_tabs {
  play(() => {
    (admin, ann) = (signed_in("admin"), joined("ann"))
    original = `Hello {name}, welcome!`
    (id, tab) = (add_message(admin, "hello", original, ["Home"]), ann.open_tab("/"))
    for (tag, direction) in [("prs", "rtl"), ("arz", "rtl"), ("prs-Latn", "ltr")] {
      admin.send(Server.languages.add(tag, tag, "en"))
      assign(admin, tag, [id_of(admin, "ann")])
      tab.visit("/screens?language={tag}")
      expect tab.attribute(css(".phone"), "dir") == "ltr"

      _ = ann.send(
        Server.translations.save(tag, id, original, Edit.of("", `سلام {name}، خوش آمدید!`))
      )
      tab.reload()
      expect tab.attribute(css(".phone"), "dir") == direction
      expect tab.attribute(css(".phone .words"), "dir") == direction
      tab.visit("/translate/{tag}/{id}")
      expect tab.attribute(css("textarea"), "dir") == direction
    }
  })
}

test "a screen's page says what each language along the chain lacks" with scenarios, test_tabs {
  play(() => {
    shop = Shop()
    rewrite(shop.admin, shop.id("basket"), "Your bag")
    tab = shop.bo.open_tab("/screens/{screen_id(shop.bo, "Basket")}?language=fr-CA")
    expect tab.texts(css(".phone p")) == ["Your bag", "Go back"]
    expect tab.texts(css(".steps strong")) == ["Canadian French", "French", "English"]
    expect tab.texts(css(".steps small"))
      == ["0 of 2 messages", "1 of 2 messages", "2 of 2 messages"]
    expect tab.texts(css(".lack")) == ["Outdated Your bag", "Missing Go back", "Outdated Your bag"]
    expect tab.texts(css(".shown strong")) == ["English"]
    expect not tab.is_visible("Rename") and not tab.is_visible("On this screen")
  })
}

test "a download has each screen in one language" with scenarios, test_tabs {
  play(() => {
    tab = Shop().ann.open_tab("/screens?language=fr-CA")
    tab.click("Download fr-CA.json")
    file = tab.downloads()[0]
    bundle = json.parse(file.body)
    expect file.name == "fr-CA.json"
    expect bundle.at("Basket").json()
      == `{"language":"fr","messages":{"basket":"Votre panier","back":"Retour"}}`
    expect bundle.at("Checkout").at("language").text() == "en"
    expect bundle.at("Checkout").at("messages").at("back").text() == "Go back"
  })
}
