import test_tabs { css, in_row }
import server/scenarios { TestClient, kill, start, wait }
import ./main { play }
import ./screens
import ./helpers/accounts { signed_in }
import ./helpers/product { add_message, rewrite, screen_id }
import ./helpers/shop { Shop }

test "an edit from an old screen doesn't undo another developer's rewrite" with scenarios {
  play(() => {
    admin = signed_in("admin")
    pay = add_message(admin, "pay", "Pay now", [])
    seen = admin.send(Server.messages.get(pay))
    rewrite(admin, pay, "Pay later")
    noting = Server.messages.update(pay, Edit.of(seen, Details { ..seen, note: "A button" }))
    expect admin.send(noting) fails e and e.code == "changed_elsewhere"
    expect admin.send(Server.messages.get(pay)).original == "Pay later"
  })
}

test "a message is added once, even if it's sent again after a restart" with scenarios, test_tabs {
  play(() => {
    admin = signed_in("admin")
    same_call = admin.with_header("idempotency-key", "k1")
    adding = Server.messages.add(Details { name: "pay", original: "Pay now" })
    id = same_call.send(adding)
    kill()
    start([])
    expect same_call.send(adding) == id
    expect admin.send(adding) fails e and e.message == "There's already a message called pay."
    expect admin.open_tab("/messages").texts(css("tbody td")) == ["", "Pay now", "pay", "None", ""]
  })
}

// ## Through the page

test "the list has each message's screens, and counts its translations" with scenarios, test_tabs {
  play(() => {
    shop = Shop()
    rewrite(shop.admin, shop.id("basket"), "Your bag")
    shop.translate("fr", "basket", "Votre sac")
    tab = shop.ann.open_tab("/messages")
    expect tab.texts(css("tbody td"))[..8] == [
      "Go back", "back", "Basket, Checkout, Receipt", "1 current 2 missing",
      "Your bag", "basket", "Basket", "1 current 1 outdated 1 missing",
    ]
    expect tab.count(css("tbody tr")) == 6 and not tab.is_visible("New message")

    tab.click("Your bag")
    expect tab.texts(css(".list strong")) == ["Canadian French", "French", "German"]
    expect tab.texts(css(".list .badge")) == ["Outdated", "Current", "Missing"]
    expect tab.is_visible("Translated from “Your basket”") and not tab.is_visible("Save")
  })
}

test "a developer enters a message once, whatever the network does" with scenarios, test_tabs {
  play(() => {
    shop = Shop()
    tab = shop.admin.open_tab("/screens/{screen_id(shop.admin, "Basket")}")
    tab.click("New message")
    tab.type("Name", "gift wrap")
    tab.type("Original wording", "Wrap it")
    tab.type("On these screens", "Gifts")
    tab.press("enter")
    tab.click("Add")
    expect tab.has_text(css("dialog"), "Enter a name such as checkout.pay")

    tab.type("Name", "gift.wrap")
    tab.set_network(each(:lost_request(1), :lost_reply(1)))
    tab.click("Add")
    wait(45s)
    expect shop.preview("Basket", "fr") == "en: Your basket | Go back | Wrap it"
    expect shop.preview("Gifts", "fr") == "en: Wrap it"
    expect tab.count(css("dialog")) == 0
  })
}

const screens_field = "On these screens"

test "a screen's name is one name, whatever its punctuation" with scenarios, test_tabs {
  play(() => {
    shop = Shop.empty()
    _ = add_message(shop.admin, "pay", "Pay", ["Checkout", "Checkout, step 2"])
    shop.translate("fr", "pay", "Payer")
    tab = shop.admin.open_tab("/messages")
    tab.click("New message")
    tab.type("Name", "card")
    tab.type("Original wording", "Card")
    tab.type(screens_field, "Checkout, step 2")
    tab.press("enter")
    tab.click("Add")
    expect shop.preview("Checkout", "fr") == "fr: Payer"
    expect shop.preview("Checkout, step 2", "fr") == "en: Pay | Card"

    tab.visit("/messages/{shop.id("card")}")
    tab.type(screens_field, "Sign in; code")
    tab.press("enter")
    tab.paste(screens_field, `Say "hi", then pay`)
    tab.click("Save")
    names: List<Text> = ["Checkout", "Checkout, step 2", `Say "hi", then pay`, "Sign in; code"]
    expect shop.admin.send(Server.screens.list()).map(it => Text(it.name)) == names
    expect shop.admin.send(Server.messages.get(shop.id("card"))).screens.map(it => Text(it))
      == names[1..]
  })
}

type Entering = typed | pasted | typed_and_left | pasted_as_lines | corrected

test "each line that's entered is saved as one name, with any sign in it"
    with scenarios, test_tabs {
  set_time_limit(120s)
  play(() => {
    (admin, way) = (signed_in("admin"), each(Entering.all))
    id = add_message(admin, "pay", "Pay", [])
    tab = admin.open_tab("/messages/{id}")
    signs = (Text(`!"#$%&'()*+,-./:;<=>?@[\]^_{|}~，；、`) + "`").chars.map(c => "{c}")
    var names = List<Text>()
    for i, some_signs in signs.chunks(6) {
      names.push(some_signs.map(sign => "{sign}{i} {sign}").join("x"))
    }

    names.push(`"All, quoted"`)
    for name in names {
      match way {
        :typed | :typed_and_left | :corrected => tab.type(screens_field, name)
        :pasted => tab.paste(screens_field, name)
        :pasted_as_lines => tab.paste(screens_field, " {name} \r\n\n{names[0]}")
      }

      if way is :corrected {
        for key in ["enter", "backspace"] { tab.press(key) }
      }

      if way is :typed_and_left {
        tab.focus("Name")
      } else if way is not :pasted_as_lines {
        tab.press("enter")
      }
    }

    tab.click("Save")
    expect admin.send(Server.screens.list()).map(it => Text(it.name)).sorted() == names.sorted()
    expect admin.send(Server.messages.get(id)).screens.size == names.size
  })
}

test "a screen can be picked, corrected and removed" with scenarios, test_tabs {
  play(() => {
    shop = Shop()
    tab = shop.admin.open_tab("/messages/{shop.id("total")}")
    tab.type(screens_field, "bas")
    expect tab.texts(css("[role=option]")) == ["Basket"]
    for key in ["down", "enter", "backspace"] { tab.press(key) }
    expect tab.value(screens_field) == "Basket"
    tab.press("escape")
    tab.click("Remove: Checkout")
    tab.click("Receipt")
    tab.type(screens_field, "Receipt, printed")
    tab.press("enter")
    tab.type(screens_field, "x".repeat(81))
    tab.press("enter")
    expect tab.is_visible("Name a screen in up to 80 characters.")
    expect tab.texts(css(".chip")) == ["Basket ×", "Receipt, printed ×"]
    tab.press("enter")
    expect shop.admin.send(Server.messages.get(shop.id("total"))).screens
      == ["Basket", "Receipt, printed"]
  })
}

test "Save takes a name that's still being typed, even if its chip needs another line"
    with scenarios, test_tabs {
  play(() => {
    admin = signed_in("admin")
    id = add_message(admin, "pay", "Pay", ["Cart"])
    (tab, name) = (admin.open_tab("/messages/{id}"), "Wide, ".repeat(13) + "x")
    tab.resize(390, 900)
    height = tab.bounding_box(css(".multi-select")).height
    tab.type(screens_field, name)
    tab.click("Save")
    expect tab.bounding_box(css(".multi-select")).height > height
    expect admin.send(Server.messages.get(id)).screens.map(it => Text(it)) == ["Cart", name]
  })
}

test "a developer is told what a rewrite will outdate" with scenarios, test_tabs {
  play(() => {
    shop = Shop()
    tab = shop.admin.open_tab("/messages/{shop.id("basket")}")
    expect tab.is_visible("Current in 2 of 3 languages.") and tab.count(css(".alert")) == 0
    tab.type("Original wording", "Your bag")
    expect tab.is_visible("This rewrite will outdate 2 translations.")
    tab.click("Save")
    expect tab.is_visible("Current in 0 of 3 languages.")
  })
}

test "deleting messages takes their translations, but none that the developer wasn't told of"
    with scenarios, test_tabs {
  play(() => {
    shop = Shop()
    late = shop.saving("de", "pay", "Zahlen")
    tab = shop.admin.open_tab("/messages")
    for name in ["pay", "total"] { tab.click(in_row(name, css("input"))) }
    tab.click("Delete selected")
    expect tab.is_visible("1 translation will go too. This can't be undone.")
    shop.translate("fr-CA", "pay", "Paie")
    wait(2s)
    tab.click("Delete")
    expect tab.count(css("tbody tr")) == 6 and tab.has_text(css("body"), "changed since you saw")

    tab.click("Delete selected")
    expect tab.is_visible("2 translations will go too. This can't be undone.")
    tab.click("Delete")
    expect tab.count(css("tbody tr")) == 4 and shop.preview("Checkout", "fr") == "fr: Retour"
    expect shop.bo.send(late) fails e and e.message == "That message has been deleted."
  })
}
