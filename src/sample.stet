// A half-translated app for renting bikes, for trying the desk out.
import calls
import json { Json }
import server/backend { Staff, Tx }
import ./access
import ./fallbacks { LanguageName, Languages, Tag }
import ./messages { Details }
import ./state { State, Translation, Wording }

data Sample is Json { languages: List<SampleLanguage>, messages: List<SampleMessage> }
data SampleLanguage is Json { tag: Tag, name: LanguageName, fallback: Text }
data SampleMessage is Json { details: Details, translations: Map<Text, Wording> }

const sample_json: [u8] = embed "sample.json"

pub fn is_empty(db: State) -> Bool {
  db.messages.size() == 0 and db.screens.size() == 0 and db.languages.by_tag.size == 1
}

// Only a translator can save a translation, so whoever loads this is given all of its languages.
export mutation load(_: Staff, edit db: State, edit tx: Tx) {
  if not is_empty(db) {
    fail calls.invalid("The sample can only be loaded into an empty desk.")
  }

  sample = json.decode<Sample>(sample_json) catch _ { panic("sample.json is well formed") }

  db.languages = Languages("en", "English")
  for language in sample.languages {
    db.languages.add(language.tag, language.name, language.fallback)
    db.teams.put(language.tag, [tx.user_id])
  }

  var ids = List<Text>()
  for message in sample.messages { ids.push(messages.insert(edit db, edit tx, message.details)) }

  for i, message in sample.messages {
    for tag, text in message.translations { translate(edit db, tx, tag, ids[i], text) }
  }
}

fn translate(edit db: State, tx: Tx, tag: Str, message_id: Str, text: Wording) {
  access.check_translates(db, tx.user_id, tag)
  source = access.message(db, message_id).original
  translation = Translation { text, source, author_id: tx.user_id, saved_at: tx.now }
  db.translations.insert((tag, message_id), translation)
}
