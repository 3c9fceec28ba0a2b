import test_tabs { css }
import server/scenarios
import ./main { play }
import ./messages
import ./screens
import ./helpers/shop { Shop }

test "an import adds what's new, and shares what's there" with scenarios, test_tabs {
  play(() => {
    shop = Shop()
    tab = shop.admin.open_tab("/messages")
    tab.click("Import")
    tab.type("JSON", `{"Gifts": ["Wrap it"]}`)
    tab.click("Import them")
    expect tab.has_text(css("dialog"), "That isn't JSON in the shape of the example")

    tab.type(
      "JSON",
      `{"Gifts": {"wrap": "Wrap it", "pay": "Pay now"}, "basket": {"wrap": "Wrap it"}}`,
    )
    tab.click("Import them")
    expect tab.is_visible("Imported 1 new message.")
    expect shop.preview("Gifts", "en") == "en: Wrap it | Pay now"
    expect shop.preview("Basket", "en") == "en: Your basket | Go back | Wrap it"
    expect shop.entry("fr", "pay").status is :current
  })
}

test "an import with one mistake, or one rewrite, saves nothing" with scenarios {
  play(() => {
    admin = Shop().admin
    mistakes: [(Str, Str)] = [
      (`"pay": "Pay later"`, "pay already reads “Pay now”, so nothing was imported."),
      (`"two words": "Hi"`, "“two words” isn't a name such as checkout.pay."),
      (`"blank": " "`, "blank needs wording of up to 2,000 characters."),
    ]

    for (entry, refusal) in mistakes {
      catalog = `{"Gifts": {"wrap": "Wrap it", ` + entry + `}}`
      expect admin.send(Server.importing.add_all(catalog)) fails e and e.message == refusal
    }

    expect admin.send(Server.messages.list()).size == 6
      and admin.send(Server.screens.list()).size == 3
  })
}

test "Escape frees Tab from indenting, and doesn't lose the import" with scenarios, test_tabs {
  play(() => {
    tab = Shop().admin.open_tab("/messages")
    tab.click("Import")
    tab.type("JSON", `{"Gifts": {"wrap": "Wrap it"}}`)
    for key in ["escape", "tab", "enter"] { tab.press(key) }
    expect tab.is_visible("Imported 1 new message.")
  })
}
