import test_tabs { css }
import server/scenarios { TestClient, kill, start }
import ./account { signed_in }
import ./main { play }

pub fn add_message(developer: TestClient, name: Str, original: Str, on: List<ScreenName>) -> Text {
  developer.send(Server.messages.add(Details { name, original, screens: on }))
}

pub fn rewrite(developer: TestClient, id: Str, original: Str) {
  seen = developer.send(Server.messages.get(id))
  _ = developer.send(Server.messages.update(id, Edit.of(seen, Details { ..seen, original })))
}

test "an edit from an old screen doesn't undo another developer's rewrite" with scenarios {
  play(() => {
    admin = signed_in("admin")
    pay = add_message(admin, "pay", "Pay now", [])
    seen = admin.send(Server.messages.get(pay))
    rewrite(admin, pay, "Pay later")
    noting = Server.messages.update(pay, Edit.of(seen, Details { ..seen, note: "A button" }))
    expect admin.send(noting) fails e and e.code == "changed_elsewhere"
    expect admin.send(Server.messages.get(pay)).original == "Pay later"
  })
}

test "a message is added once, even if it's sent again after a restart" with scenarios, test_tabs {
  play(() => {
    admin = signed_in("admin")
    same_call = admin.with_header("idempotency-key", "k1")
    adding = Server.messages.add(Details { name: "pay", original: "Pay now" })
    id = same_call.send(adding)
    kill()
    start([])
    expect same_call.send(adding) == id
    expect admin.send(adding) fails e and e.message == "There's already a message called pay."
    expect admin.open_tab("/").texts(css("tbody td")) == ["pay", "Pay now"]
  })
}
