// Getting around the page, whichever screen is open.
import test_tabs { BrowserTab, css }
import server/scenarios
import ./main { play }
import ./helpers/accounts { signed_in }
import ./helpers/keyboard { tabs_to }
import ./helpers/product { screen_id }
import ./helpers/shop { Shop }

with scenarios

test "the header leads back to the overview" with test_tabs {
  play(() => {
    tab = signed_in("admin").open_tab("/messages")
    tab.click("Overview")
    expect tab.address() == "/" and tab.attribute("Overview", "aria-current") == "page"
  })
}

// A link loses its address if a value doesn't fit there, and the compiler doesn't see that.
test "every link on every screen has an address" with test_tabs {
  set_time_limit(120s)
  play(() => {
    shop = Shop()
    (pay, checkout) = (shop.id("pay"), screen_id(shop.admin, "Checkout"))
    addresses: List<Text> = [
      "/", "/screens", "/screens/{checkout}?language=fr-CA", "/translate", "/translate/fr/{pay}",
      "/messages", "/messages/{pay}", "/languages", "/people", "/account", "/forgot-password",
      "/reset", "/nowhere", "/translate/fr/replace",
    ]

    for person in [copy shop.admin, copy shop.ann] {
      tab = person.open_tab("/")
      for address in addresses {
        tab.visit(address)
        expect tab.count(css("a[href]")) > 0
        expect tab.texts(css("a:not([href])")) == []
      }
    }
  })
}

test "the keyboard reaches the button that sends each form" with test_tabs {
  set_time_limit(120s)
  play(() => {
    shop = Shop()
    (pay, checkout) = (shop.id("pay"), screen_id(shop.admin, "Checkout"))

    // Each has its address, and the buttons that open and send it.
    forms: List<(Text, List<Text>)> = [
      ("/screens", ["Add a screen", "Add"]),
      ("/screens/{checkout}", ["Rename", "Save"]),
      ("/messages", ["New message", "Add"]),
      ("/messages", ["Import", "Import them"]),
      ("/messages/{pay}", ["Save"]),
      ("/languages", ["Add a language", "Add"]),
      ("/languages?tag=fr", ["Save"]),
      ("/people", ["Invite someone", "Invite"]),
      ("/account", ["Change password"]),
    ]

    tab = shop.admin.open_tab("/")
    for (address, buttons) in forms {
      tab.visit(address)
      for button in buttons {
        expect tabs_to(tab, button)
        tab.press("enter")
      }
    }

    expect tabs_to(shop.ann.open_tab("/translate/fr/{pay}"), "Save")
  })
}
