import test_tabs { css }
import server/scenarios { kill, start }
import ./account { signed_in }
import ./main { play }

test "a message is added once, even if it's sent again after a restart" with scenarios, test_tabs {
  play(() => {
    admin = signed_in("admin")
    same_call = admin.with_header("idempotency-key", "k1")
    adding = Server.messages.add(Details { name: "pay", original: "Pay now" })
    id = same_call.send(adding)
    kill()
    start([])
    expect same_call.send(adding) == id
    expect admin.send(adding) fails e and e.message == "There's already a message called pay."
    expect admin.open_tab("/").texts(css("tbody td")) == ["pay", "Pay now"]
  })
}
