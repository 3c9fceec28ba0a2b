// What becomes of invitations when their senders are disabled or demoted.
import server/scenarios { TestClient, anonymous, checkpoint, kill, start, wait }
import ./account { mailed_code, signed_in }
import ./main { play }
import ./people { invited }
import ./reset
import ./roles { Role }

with scenarios

// Returns the code in their link.
fn invite(sender: TestClient, name: Str, role: Role) -> Text {
  since = checkpoint()
  sender.send(Server.people.invite(name, "{name}@example.com", role))
  mailed_code(name, since)
}

fn joins_by(code: Str) -> Bool {
  anonymous().send(Server.reset.set_password(code, "a-password")) catch refusal {
    expect refusal.code == "bad-link"
    return false
  }

  true
}

fn names_in_people(staff: TestClient) -> List<Text> {
  staff.send(Server.people.list()).map(it => Text(it.email.cut('@').0)).sorted()
}

type Afterward = nothing | enabled | restarted

test "a disabled admin's invitations are withdrawn, unless accepted or sent again" {
  play(() => {
    (admin, (boss, boss_id)) = (signed_in("admin"), invited("boss", :admin))
    (p, s) = (invite(boss, "p", :admin), invite(boss, "s", :translator))
    expect joins_by(invite(boss, "q", :translator))
    _ = invite(boss, "r", :translator)
    r = invite(admin, "r", :translator)
    admin.send(Server.people.set_disabled(boss_id, true))
    match each(Afterward.all) {
      :nothing => {}
      :enabled => admin.send(Server.people.set_disabled(boss_id, false))
      :restarted => {
        kill()
        start([])
      }
    }

    expect not joins_by(p) and not joins_by(s)
    expect names_in_people(admin) == ["admin", "boss", "q", "r"]

    wait(15m)  // Until then, "Forgot password" mails nobody who has just been invited.
    since = checkpoint()
    for name in ["p", "s"] {
      anonymous().send(Server.reset.send_link("{name}@example.com"))
    }

    wait(1m)
    expect since.outgoing_calls("MAIL").is_empty()

    expect signed_in("q").send(Server.account.my_name()) == "q"
    expect joins_by(r)
  })
}

test "a demoted admin keeps only the invitations that they could still send" {
  play(() => {
    (admin, (boss, boss_id)) = (signed_in("admin"), invited("boss", :admin))
    codes = [
      invite(boss, "p", :admin),
      invite(boss, "d", :developer),
      invite(boss, "t", :translator),
    ]
    admin.send(Server.people.set_role(boss_id, :developer))
    expect names_in_people(admin) == ["admin", "boss", "t"]
    admin.send(Server.people.set_role(boss_id, :translator))
    admin.send(Server.people.set_role(boss_id, :admin))
    expect names_in_people(admin) == ["admin", "boss"]
    for code in codes { expect not joins_by(code) }
  })
}
