import test_tabs { css, open_tab }
import server/scenarios { TestClient, anonymous, checkpoint, wait }
import ./account
import ./main { play }
import ./reset
import ./helpers/accounts { id_of, joined, mailed_code, signed_in }

test "an admin invites someone as a developer, demotes them, and disables them"
    with scenarios, test_tabs {
  play(() => {
    (office, since) = (signed_in("admin").open_tab("/account"), checkpoint())
    office.click("Account menu")
    office.click("People")
    office.click("Invite someone")
    office.type("Their name", "ann")
    office.type("Their email", "ann@example.com")
    office.type("Their role", "developer")
    office.click("Invite")
    anonymous().send(Server.reset.set_password(mailed_code("ann", since), "a-password"))

    ann = signed_in("ann")
    expect ann.send(Server.people.list()).size == 2
    wait(5s)
    office.click("Manage ann@example.com")
    office.click("Make translator")
    expect ann.send(Server.people.list()) fails e and e.kind is :forbidden
    office.click("Manage ann@example.com")
    office.click("Disable")
    expect office.texts(css("tbody .status")) == ["Active", "Disabled"]
    expect ann.send(Server.people.list()) fails e and e.kind is :signed_out
  })
}

test "developers can't give a role, or change their equals or an admin" with scenarios {
  play(() => {
    (ann, _) = (joined("ann", :developer), joined("bo", :developer))
    inviting = Server.people.invite("cy", "cy@example.com", :developer)
    expect ann.send(inviting) fails e and e.kind is :forbidden
    for person in ann.send(Server.people.list()) {
      expect ann.send(Server.people.set_disabled(person.id, true)) fails e and e.kind is :forbidden
    }
  })
}

test "an admin can disable another, even the first, but not themselves" with scenarios {
  play(() => {
    (ann, first) = (joined("ann", :admin), signed_in("admin"))
    ann_id = id_of(ann, "ann")
    ann.send(Server.people.set_disabled(id_of(ann, "admin"), true))
    expect first.send(Server.people.list()) fails e and e.kind is :signed_out
    expect ann.send(Server.people.set_disabled(ann_id, true)) fails e and e.kind is :forbidden
  })
}

test "a developer can enable a translator whom an admin has disabled" with scenarios {
  play(() => {
    (_, dev) = (joined("ann"), joined("dev", :developer))
    ann_id = id_of(dev, "ann")
    signed_in("admin").send(Server.people.set_disabled(ann_id, true))
    expect anonymous().send(Server.account.sign_in("ann@example.com", "a-password")) fails _
    dev.send(Server.people.set_disabled(ann_id, false))
    expect signed_in("ann").send(Server.account.my_name()) == "ann"
  })
}

test "a visitor is asked to sign in, and a translator is told that People isn't for them"
    with scenarios, test_tabs {
  play(() => {
    visitor = open_tab("/people", browser: "visitor")
    expect visitor.is_visible("Whole Screen") and visitor.is_visible("Sign in")
    expect joined("ann").open_tab("/people").texts(css("h1"))
      == ["You don't have permission to do that."]
  })
}
