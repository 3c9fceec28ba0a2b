// One message, and where it stands in each language.
import locale
import ../../src/account
import ../../src/messages { Details }
import ../../src/translations { Entry }
import ./layout { Shell }
import ./message_forms { MessageEditor }
import ./parts { Byline, StatusBadge, Words }

view MessageScreen(id: Text) at "/messages/{id}" in Shell {
  live details = await Server.messages.get(id)
  live entries = await Server.translations.of_message(id)
  live is_developer = await Server.account.is_developer()
  live current_count = @entries.count(entry => entry.status is :current)

  <title>{@details.name}</title>
  <header>
    <hgroup>
      <h1>{@details.name}</h1>
      <p>"Current in {@current_count} of {@entries.size.with_noun("language", "languages")}."</p>
    </hgroup>
  </header>
  <div class="columns">
    <div class="card stack">
      if @is_developer {
        <MessageEditor id={id} saved={@details} current_count={@current_count}/>
      } else {
        <Summary details={@details}/>
      }
    </div>
    <div class="stack">
      <h2>"Translations"</h2>
      if @entries.is_empty() {
        <p class="empty">"There's no language to translate into yet."</p>
      }
      <ul class="list">
        for entry in @entries key entry.language.tag { <EntryRow id={id} entry={entry}/> }
      </ul>
    </div>
  </div>
}

view Summary(details: Details) {
  <p class="original words" dir="auto">{details.original}</p>
  if not details.note.is_empty() { <p>{details.note}</p> }
  <p class="muted">
    if details.screens.is_empty() {
      "It's on no screen."
    } else {
      "It's on {locale.list(details.screens)}."
    }
  </p>
}

view EntryRow(id: Str, entry: Entry) {
  <li>
    <div class="two-lines">
      <a href="/translate/{entry.language.tag}/{id}"><strong>{entry.language.name}</strong></a>
      if entry.saved is some(saved) {
        <Words text={saved.text} tag={entry.language.tag}/>
        if entry.status is :outdated { <small>"Translated from “{saved.source}”"</small> }
        <Byline saved={saved}/>
      }
    </div>
    <StatusBadge status={entry.status}/>
  </li>
}
