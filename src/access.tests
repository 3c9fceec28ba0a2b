import calls { Edit, Seen }
import server/access_test { Customer }
import server/scenarios { TestClient, anonymous }
import server/two_worlds
import ./importing
import ./languages
import ./main { play }
import ./people
import ./replacing { Terms }
import ./sample
import ./screens
import ./translations
import ./helpers/accounts { id_of, joined, signed_in }
import ./helpers/product { add_message, assign, screen_id }
import ./helpers/spreadsheets { saving_ready, upload, uploading }

// The team shares one product, so this is a test of roles. It finds each export by itself, and
// fails if someone can use one that's above their role.
test "each route refuses the roles that may not use it" with scenarios {
  set_time_limit(5m)
  access_test.run(play, set_up_users, [:shared("/*")])
}

// This plays a scene twice, changing only an address, and fails if any route then sends an outsider
// something different.
test "only developers can tell what a member's email address is" with scenarios {
  set_time_limit(5m)
  two_worlds.run(play, worlds => {
    (admin, bo) = (signed_in("admin"), joined("bo"))
    admin.send(Server.languages.add("fr", "French", "en"))
    assign(admin, "fr", [id_of(admin, "bo")])
    _ = worlds.secretly_either(
      owner: admin,
      outsiders: [bo, anonymous()],
      () => admin.post_call(Server.people.invite("Ann", "ann@example.com", :translator)),
      () => admin.post_call(Server.people.invite("Ann", "amy@example.com", :translator)),
    )

    for outsider in [copy bo, anonymous()] {
      _ = outsider.post_call(Server.sample.load())
      _ = outsider.post_call(Server.importing.add_all(`{"Mail": {"to": "ann@example.com"}}`))
      _ = outsider.post_call(uploading("fr", "name,original,fr\nto,To,ann@example.com"))
      _ = outsider.post_call(Server.replacing.list("fr", Terms { find: "ann@", replacement: "" }))
    }
  })
}

// List what a lower role may use after `except`, so that a route that's added later is refused too.
const only_for_admins = """
  /_calls/people/* except /_calls/people/list /_calls/people/invite /_calls/people/withdraw
  /_calls/people/set_disabled
  """

const only_for_developers = """
  /_calls/* except /_calls/account/* /_calls/reset/* /_calls/session /_calls/sign_out
  /_calls/languages/list /_calls/messages/list /_calls/messages/get /_calls/screens/list
  /_calls/translations/* /_calls/previews/* /_calls/backlog/queue /_calls/briefs/get
  /_calls/languages/mine /_calls/overview/get /_calls/sheet_downloads/get /_calls/sheet_uploads/*
  /_calls/replacing/*
  """

const only_for_the_team = """
  /_calls/* except /_calls/account/join /_calls/account/sign_in /_calls/reset/* /_calls/session
  /_calls/sign_out
  """

// This is called twice on one server, with a different name each time.
fn set_up_users(name: Str) -> Customer {
  translator = joined(name)
  (signed_out, admin) = (joined("old-{name}"), signed_in("admin"))
  expect signed_out.post("/_calls/sign_out", "").status() == 204
  developer = joined("dev-{name}", :developer)
  leaver = joined("left-{name}", :developer)
  leaver_id = id_of(admin, "left-{name}")
  admin.send(Server.people.set_disabled(leaver_id, true))
  use_the_desk(admin, translator, [id_of(admin, name), leaver_id], name)
  Customer {
    people: [admin, copy developer, copy translator],
    refused: [
      (developer, only_for_admins),
      (developer, "/_calls/translations/* except /_calls/translations/of_message"),
      (developer, "/_calls/sheet_uploads/*"),
      (developer, "/_calls/replacing/*"),
      (translator, only_for_developers),
      (signed_out, only_for_the_team),
      (leaver, only_for_the_team),
    ],
  }
}

// Sends the calls that the test can't make up by itself.
fn use_the_desk(admin: TestClient, translator: TestClient, team: List<Text>, name: Str) {
  first = add_message(admin, "{name}.first", "First", [name])
  second = add_message(admin, "{name}.second", "Second", [name])
  admin.send(Server.screens.move(screen_id(admin, name), second, first))
  _ = admin.send(Server.importing.add_all(`{"Gifts": {"wrap": "Wrap it"}}`))

  tag = name.first_bytes(3)
  admin.send(Server.languages.add(tag, name, "en"))
  assign(admin, tag, team)
  _ = translator.send(Server.translations.save(tag, first, "First", Edit.of("", "Premier")))
  _ = translator.send(Server.translations.save(tag, second, "Second", Edit.of("", "Deuxième")))
  translator.send(Server.translations.remove(tag, second, Seen.of("Deuxième")))
  reviewed = upload(translator, "name,original,{tag}\n{name}.second,Second,Second", tag: tag)
  translator.send(saving_ready(reviewed))
  terms = Terms { find: "Premier", replacement: "Un" }
  found = translator.send(Server.replacing.list(tag, terms))
  translator.send(Server.replacing.save(tag, terms, found.map(it => it.listed)))
}
