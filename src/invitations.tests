// What becomes of invitations when they're withdrawn, or their senders are disabled or demoted.
import calls { ExportCall }
import tasks
import server/scenarios { TestClient, anonymous, checkpoint, kill, start, wait }
import ./account
import ./main { play }
import ./people
import ./reset
import ./roles { Role }
import ./helpers/accounts { id_of, invite, joined, mailed_code, signed_in }
import ./helpers/product { add_languages, assign, language }

with scenarios

fn joins_by(code: Str) -> Bool {
  anonymous().send(Server.reset.set_password(code, "a-password")) catch refusal {
    expect refusal.code == "bad-link"
    return false
  }

  true
}

fn names_in_people(staff: TestClient) -> List<Text> {
  staff.send(Server.people.list()).map(it => Text(it.email.cut('@').0)).sorted()
}

type Afterward = nothing | enabled | restarted

test "a disabled admin's invitations are withdrawn, unless accepted or sent again" {
  play(() => {
    (admin, boss) = (signed_in("admin"), joined("boss", :admin))
    boss_id = id_of(admin, "boss")
    (p, s) = (invite(boss, "p", :admin), invite(boss, "s", :translator))
    expect joins_by(invite(boss, "q", :translator))
    _ = invite(boss, "r", :translator)
    r = invite(admin, "r", :translator)
    admin.send(Server.people.set_disabled(boss_id, true))
    match each(Afterward.all) {
      :nothing => {}
      :enabled => admin.send(Server.people.set_disabled(boss_id, false))
      :restarted => {
        kill()
        start([])
      }
    }

    expect not joins_by(p) and not joins_by(s)
    expect names_in_people(admin) == ["admin", "boss", "q", "r"]

    wait(15m)  // Until then, "Forgot password" mails nobody who has just been invited.
    since = checkpoint()
    for name in ["p", "s"] {
      anonymous().send(Server.reset.send_link("{name}@example.com"))
    }

    wait(1m)
    expect since.outgoing_calls("MAIL").is_empty()

    expect signed_in("q").send(Server.account.my_name()) == "q"
    expect joins_by(r)
  })
}

test "a demoted admin keeps only the invitations that they could still send" {
  play(() => {
    (admin, boss) = (signed_in("admin"), joined("boss", :admin))
    boss_id = id_of(admin, "boss")
    codes = [
      invite(boss, "p", :admin),
      invite(boss, "d", :developer),
      invite(boss, "t", :translator),
    ]
    admin.send(Server.people.set_role(boss_id, :developer))
    expect names_in_people(admin) == ["admin", "boss", "t"]
    admin.send(Server.people.set_role(boss_id, :translator))
    admin.send(Server.people.set_role(boss_id, :admin))
    expect names_in_people(admin) == ["admin", "boss"]
    for code in codes { expect not joins_by(code) }
  })
}

test "an invitation goes with its sender even if it's disabled, or has been given a language" {
  play(() => {
    (admin, boss) = (signed_in("admin"), joined("boss", :admin))
    boss_id = id_of(admin, "boss")
    _ = invite(boss, "t", each(Role.all))
    add_languages(admin)
    assign(admin, "fr", [id_of(admin, "t"), boss_id])
    admin.send(Server.people.set_disabled(id_of(admin, "t"), each(true, false)))
    admin.send(Server.people.set_disabled(boss_id, true))
    expect names_in_people(admin) == ["admin", "boss"]
    expect language(admin, "fr").settings.translator_ids == [boss_id]
    expect joins_by(invite(admin, "t", :translator))
  })
}

test "raising an invitation's role doesn't count as sending it" {
  play(() => {
    (admin, dev, boss) = (signed_in("admin"), joined("dev", :developer), joined("boss", :admin))
    code = invite(dev, "t", :translator)
    boss.send(Server.people.set_role(id_of(boss, "t"), :admin))
    leaver = each("boss", "dev")
    admin.send(Server.people.set_disabled(id_of(admin, leaver), true))
    if leaver == "dev" {
      expect not joins_by(code)
    } else {
      expect joins_by(code) and signed_in("t").send(Server.account.is_admin())
    }
  })
}

test "someone whose invitation is withdrawn no longer translates anything" {
  play(() => {
    admin = signed_in("admin")
    add_languages(admin)
    admin.send(Server.people.invite("Ann", "ann@example.com", :translator))
    id = admin.send(Server.people.list()).filter(person => person.is_invited)[0].id
    assign(admin, "fr", [id])
    expect language(admin, "fr").translator_names == ["Ann"]
    admin.send(Server.people.withdraw(id))
    expect language(admin, "fr").translator_names.is_empty()
    expect assign(admin, "fr", [id]) fails e and e.message.contains("no longer on the team")
  })
}

// ## Any order of events

// Ann and Bo start as admins. Once a guest has joined, someone new takes their place.
type Sender = ann | bo
type Guest = p | q

type Event =
  | invites(Sender, Guest, Role)
  | joins(Guest)
  | disables_sender(Sender)
  | gives_sender(Sender, Role)
  | gives_guest(Guest, Role)
  | restarts

data Link { name: Text, code: Text, sender: Sender, role: Role, is_good: Bool = true }

table may_invite(sender: Role, guest: Role) -> Bool {
  :admin     | _           => true
  :developer | :translator => true
  _          | _           => false
}

fn is_done(client: TestClient, call: ExportCall<()>) -> Bool {
  client.send(call) catch refusal {
    expect refusal.kind is :forbidden
    return false
  }

  true
}

test "a link works until it's used, or its last sender is disabled or can no longer send it" (
  events: [Event; 80],
) {
  set_time_limit(5m)
  play(() => {
    admin = signed_in("admin")
    var clients = Map.of(Sender.all, it => (it, joined(it.name, :admin)))
    var roles = Map.of(Sender.all, it => (it, Role.admin))
    var links = Map<Guest, Link>(), accepted = List<Text>()
    for event in events {
      match event {
        :invites(sender, guest, role) => {
          (client, since) = (clients.get(sender) else never, checkpoint())
          name = "{guest.name}{accepted.count(it => it.starts_with(guest.name))}"
          if is_done(client, Server.people.invite("A guest", "{name}@example.com", role)) {
            links[guest] = Link { name, code: mailed_code(name, since), sender, role }
          }
        }
        :joins(guest) => if links.swap_remove(guest) is some(link) {
          expect joins_by(link.code) == link.is_good
          if link.is_good { accepted.push(link.name) }
        }
        :disables_sender(sender) => {
          for is_disabled in [true, false] {
            admin.send(Server.people.set_disabled(id_of(admin, sender.name), is_disabled))
          }

          clients[sender] = signed_in(sender.name)
          for _, edit link in links {
            if link.sender == sender { link.is_good = false }
          }
        }
        :gives_sender(sender, role) => {
          admin.send(Server.people.set_role(id_of(admin, sender.name), role))
          is_demotion = role.rank() < (roles.get(sender) else never).rank()
          roles[sender] = role
          for _, edit link in links {
            if is_demotion and link.sender == sender and not may_invite(role, link.role) {
              link.is_good = false
            }
          }
        }
        :gives_guest(guest, role) => if edit links.get(guest) is some(link) and link.is_good {
          admin.send(Server.people.set_role(id_of(admin, link.name), role))
          link.role = role
        }
        :restarts => start([])
      }

      waiting = links.values().filter(it => it.is_good).map(it => it.name)
      expect names_in_people(admin)[3..] == (accepted + waiting).sorted()
    }

    for _, link in links { expect joins_by(link.code) == link.is_good }
  })
}

test "an invitation that races with its sender's removal doesn't outlast it" {
  set_time_limit(120s)
  play(() => {
    (admin, boss) = (signed_in("admin"), joined("boss", :admin))
    boss_id = id_of(admin, "boss")
    code = invite(boss, "p", :admin)
    removing =
      each(Server.people.set_disabled(boss_id, true), Server.people.set_role(boss_id, :developer))
    replies = simulate(only: [], () => tasks.map_index(3, i => match i {
      0 => admin.post_call(removing)
      1 => boss.post_call(Server.people.invite("q", "q@example.com", :admin))
      else => anonymous().post_call(Server.reset.set_password(code, "a-password"))
    }))

    expect replies[0].status() == 200
    expect names_in_people(admin)[2..] == if replies[2].status() == 200 { ["p"] } else { [] }
    expect admin.send(Server.people.list()).all(it => not it.is_invited)
  })
}
