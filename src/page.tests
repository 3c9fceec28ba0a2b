// Getting around the page, whichever screen is open.
import test_tabs { css }
import server/scenarios
import ./account { signed_in }
import ./main { play }
import ./screens { screen_id }
import ./shop { Shop }

with scenarios

test "the header leads back to the overview" with test_tabs {
  play(() => {
    tab = signed_in("admin").open_tab("/messages")
    tab.click("Overview")
    expect tab.address() == "/" and tab.attribute("Overview", "aria-current") == "page"
  })
}

// A link loses its address if a value doesn't fit there, and the compiler doesn't see that.
test "every link on every screen has an address" with test_tabs {
  set_time_limit(120s)
  play(() => {
    shop = Shop()
    (pay, checkout) = (shop.id("pay"), screen_id(shop.admin, "Checkout"))
    addresses: List<Text> = [
      "/", "/screens", "/screens/{checkout}?language=fr-CA", "/translate", "/translate/fr/{pay}",
      "/messages", "/messages/{pay}", "/languages", "/people", "/account", "/forgot-password",
      "/reset", "/nowhere",
    ]

    for person in [copy shop.admin, copy shop.ann] {
      tab = person.open_tab("/")
      for address in addresses {
        tab.visit(address)
        expect tab.count(css("a[href]")) > 0
        expect tab.texts(css("a:not([href])")) == []
      }
    }
  })
}
