// Setting up and changing the product's messages, screens and languages.
import calls { Edit, ExportCall }
import server/scenarios { TestClient }
import ../languages { Language, Settings }
import ../messages { Details }
import ../screens
import ../state { ScreenName }

pub fn add_message(developer: TestClient, name: Str, original: Str, on: List<ScreenName>) -> Text {
  developer.send(Server.messages.add(Details { name, original, screens: on }))
}

// The call that would rewrite the message as it reads now, for a scene to send later.
pub fn rewriting(developer: TestClient, id: Str, original: Str) -> ExportCall<Details> {
  seen = developer.send(Server.messages.get(id))
  Server.messages.update(id, Edit.of(seen, Details { ..seen, original }))
}

pub fn rewrite(developer: TestClient, id: Str, original: Str) {
  _ = developer.send(rewriting(developer, id, original))
}

pub fn screen_id(client: TestClient, name: Str) -> Text {
  copy (client.send(Server.screens.list()).first_where(link => link.name == name) else never).id
}

// Canadian French falls back on French. French and German fall back on English.
pub fn add_languages(developer: TestClient) {
  developer.send(Server.languages.add("fr", "French", "en"))
  developer.send(Server.languages.add("fr-CA", "Canadian French", "fr"))
  developer.send(Server.languages.add("de", "German", "en"))
}

pub fn language(client: TestClient, tag: Str) -> Language {
  copy (client.send(Server.languages.list()).first_where(it => it.tag == tag) else never)
}

pub fn redirecting(developer: TestClient, tag: Str, fallback: Text?) -> ExportCall<Settings> {
  seen = language(developer, tag).settings
  Server.languages.update(tag, Edit.of(seen, Settings { ..seen, fallback }))
}

pub fn assign(developer: TestClient, tag: Str, translator_ids: List<Text>) {
  seen = language(developer, tag).settings
  change = Edit.of(seen, Settings { ..seen, translator_ids })
  _ = developer.send(Server.languages.update(tag, change))
}
