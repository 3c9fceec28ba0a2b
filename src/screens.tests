import test_tabs { css }
import server/scenarios { TestClient }
import ./main { play }
import ./messages { Details }
import ./helpers/accounts { signed_in }
import ./helpers/product { add_message, screen_id }
import ./helpers/shop { Shop }

fn screen_names(client: TestClient) -> List<Text> {
  client.send(Server.screens.list()).map(link => link.name)
}

test "naming a screen makes it once, however it's spelled" with scenarios {
  play(() => {
    admin = signed_in("admin")
    _ = add_message(admin, "pay", "Pay now", ["Checkout", "Basket"])
    back = add_message(admin, "back", "Go back", ["checkout ", "CHECKOUT"])
    expect screen_names(admin) == ["Basket", "Checkout"]
    expect admin.send(Server.messages.get(back)).screens == ["Checkout"]
    expect admin.send(Server.screens.add("basket")) fails e and e.message.contains("already")

    renaming = Server.screens.rename(screen_id(admin, "Basket"), Edit.of("Basket", "Checkout"))
    expect admin.send(renaming) fails e and e.message.contains("already")
  })
}

test "a message moves between screens, and outlives them" with scenarios {
  play(() => {
    admin = signed_in("admin")
    pay = add_message(admin, "pay", "Pay now", ["Basket", "Checkout"])
    seen = admin.send(Server.messages.get(pay))
    change = Edit.of(seen, Details { ..seen, screens: ["Receipt", "Basket"] })
    expect admin.send(Server.messages.update(pay, change)).screens == ["Basket", "Receipt"]

    basket = screen_id(admin, "Basket")
    expect admin.send(Server.screens.delete(basket, Seen.of(List<Text>()))) fails e
      and e.code == "changed_elsewhere"
    admin.send(Server.screens.delete(basket, Seen.of([copy pay])))
    expect admin.send(Server.messages.get(pay)).screens == ["Receipt"]
    expect admin.send(Server.screens.put_on(basket, pay)) fails e and e.kind is :not_found
  })
}

test "a move keeps what someone else has added, and needs both of its messages" with scenarios {
  play(() => {
    shop = Shop()
    basket = screen_id(shop.admin, "Basket")
    moving = Server.screens.move(basket, shop.id("back"), shop.id("basket"))
    for _ in 0..2 {
      shop.admin.send(Server.screens.put_on(basket, shop.id("pay")))
    }

    shop.admin.send(moving)
    expect shop.preview("Basket", "fr") == "fr: Retour | Votre panier | Payer"

    shop.admin.send(Server.screens.take_off(basket, shop.id("basket")))
    expect shop.admin.send(moving) fails e and e.message.contains("nothing moved")
    expect shop.preview("Basket", "fr") == "fr: Retour | Payer"
  })
}

// ## Through the page

test "a developer adds a screen, arranges it, renames it and deletes it" with scenarios, test_tabs {
  play(() => {
    tab = Shop().admin.open_tab("/screens")
    tab.click("Add a screen")
    tab.type("Name", "Gift")
    tab.click("Add")
    for words in ["thank", "pay", "go back"] {
      tab.type("Add a message", words)
      tab.press("enter")
    }

    tab.click("Take off pay")
    expect tab.texts(css(".phone p")) == ["Thank you", "Go back"]
    tab.focus("Move back")
    for key in ["space", "up", "space"] { tab.press(key) }
    expect tab.texts(css(".phone p")) == ["Go back", "Thank you"]

    tab.click("Rename")
    tab.type("Name", "Gift card")
    tab.click("Save")
    expect tab.texts(css("h1")) == ["Gift card"]
    tab.click("Delete")
    tab.click("Delete the screen")
    expect tab.texts(css(".gallery h2")) == ["Basket", "Checkout", "Receipt"]
  })
}
