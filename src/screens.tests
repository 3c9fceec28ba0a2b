import server/scenarios { TestClient }
import ./main { play }
import ./messages { Details }
import ./helpers/accounts { signed_in }
import ./helpers/product { add_message, screen_id }

fn screen_names(client: TestClient) -> List<Text> {
  client.send(Server.screens.list()).map(link => link.name)
}

test "naming a screen makes it once, however it's spelled" with scenarios {
  play(() => {
    admin = signed_in("admin")
    _ = add_message(admin, "pay", "Pay now", ["Checkout", "Basket"])
    back = add_message(admin, "back", "Go back", ["checkout ", "CHECKOUT"])
    expect screen_names(admin) == ["Basket", "Checkout"]
    expect admin.send(Server.messages.get(back)).screens == ["Checkout"]
    expect admin.send(Server.screens.add("basket")) fails e and e.message.contains("already")

    renaming = Server.screens.rename(screen_id(admin, "Basket"), Edit.of("Basket", "Checkout"))
    expect admin.send(renaming) fails e and e.message.contains("already")
  })
}

test "a message moves between screens, and outlives them" with scenarios {
  play(() => {
    admin = signed_in("admin")
    pay = add_message(admin, "pay", "Pay now", ["Basket", "Checkout"])
    seen = admin.send(Server.messages.get(pay))
    change = Edit.of(seen, Details { ..seen, screens: ["Receipt", "Basket"] })
    expect admin.send(Server.messages.update(pay, change)).screens == ["Basket", "Receipt"]

    basket = screen_id(admin, "Basket")
    expect admin.send(Server.screens.delete(basket, Seen.of(List<Text>()))) fails e
      and e.code == "changed_elsewhere"
    admin.send(Server.screens.delete(basket, Seen.of([copy pay])))
    expect admin.send(Server.messages.get(pay)).screens == ["Receipt"]
    expect admin.send(Server.screens.put_on(basket, pay)) fails e and e.kind is :not_found
  })
}
