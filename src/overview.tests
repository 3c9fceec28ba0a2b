import test_tabs { css }
import server/scenarios
import ./backlog
import ./importing
import ./languages
import ./main { play }
import ./screens
import ./helpers/accounts { signed_in }
import ./helpers/product { rewrite }
import ./helpers/shop { Shop }

test "the overview's figures match those worked out by hand" with scenarios, test_tabs {
  play(() => {
    shop = Shop()
    _ = shop.admin.send(Server.screens.add("Empty"))
    shop.translate("de", "total", `Summe: {amount}`)
    rewrite(shop.admin, shop.id("pay"), "Pay later")
    tab = shop.ann.open_tab("/")
    expect tab.texts(css(".stats dd")) == ["1 of 9", "0 of 3", "13", "1"]
    expect tab.texts(css(".ranking strong, .ranking small")).chunks(3).map(row => row.join("; "))
      == [
        "Go back; Canadian French; Holds back 3 screens, would complete 1",
        "Go back; German; Holds back 3 screens",
        `Total: {amount}; Canadian French; Holds back 2 screens`,
        `Total: {amount}; French; Holds back 2 screens`,
        "Thank you; Canadian French; Holds back 1 screen",
        "Pay later; Canadian French; Holds back 1 screen",
        "Thank you; French; Holds back 1 screen",
        "Pay later; French Outdated; Holds back 1 screen",
      ]
    expect tab.texts(css(".progress small")) == [
      "5 missing, 0 outdated",
      "0 of 3",
      "3 missing, 1 outdated",
      "1 of 3",
      "5 missing, 0 outdated",
      "0 of 3",
    ]
    expect tab.texts(css("tbody td")).chunks(4).map(row => row.join("; ")) == [
      "Basket; French 1 to go; Whole; English 2 to go",
      "Checkout; English 3 to go; English 2 to go; English 2 to go",
      "Receipt; English 3 to go; English 2 to go; English 2 to go",
    ]

    expect tab.count(css(".cell.untranslated")) == 7 and tab.count(css(".cell.whole")) == 1
    expect width(tab, ".ranking li:nth-child(1) .bar > span") == "width: 33%;"
    expect width(tab, ".ranking li:nth-child(3) .bar") == "width: 66%;"
    expect width(tab, ".progress li:nth-child(2) .bar > span") == "width: 33%;"
  })
}

fn width(tab: test_tabs.BrowserTab, selector: Str) -> Text? {
  tab.attribute(css(selector), "style")
}

test "a tie goes to the language's name, and then to the older message" with scenarios {
  play(() => {
    admin = signed_in("admin")
    for (tag, name) in [("fr", "French"), ("da", "Danish"), ("de", "German")] {
      admin.send(Server.languages.add(tag, name, "en"))
    }

    _ = admin.send(Server.importing.add_all(`{"One": {"z": "Z", "b": "B", "a": "A"}}`))
    expect admin.send(Server.overview.get()).top.map(it => "{it.name} {it.language.tag}")
      == ["z da", "b da", "a da", "z fr", "b fr", "a fr", "z de", "b de"]
  })
}

test "a message that's on no screen is missing, but holds nothing back" with scenarios, test_tabs {
  play(() => {
    shop = Shop()
    for tag in ["fr", "fr-CA", "de"] {
      for it in shop.ann.send(Server.backlog.queue(tag)).wanted {
        if it.name != "unused" { shop.translate(tag, it.name, it.original) }
      }
    }

    tab = shop.ann.open_tab("/")
    expect tab.texts(css(".stats dd")) == ["9 of 9", "3 of 3", "3", "0"]
    expect tab.is_visible("Nothing is holding a screen back.")
  })
}

test "Indonesian gets its column, though its tag is id" with scenarios, test_tabs {
  play(() => {
    shop = Shop()
    shop.admin.send(Server.languages.add("id", "Indonesian", "fr"))
    expect shop.ann.open_tab("/").texts(css("tbody td"))[4] == "French 2 to go"
  })
}
