// Setting up the product's languages, and who translates each.
import calls { Edit, Seen }
import unicode
import server/backend { Staff, User }
import ./access
import ./account
import ./fallbacks { LanguageName, Languages, Tag }
import ./state { State }

// A language, as any screen mentions it.
pub data Named { key tag: Text, name: Text }

// What a developer can change about a language. Only the original has no fallback.
pub data Settings { name: LanguageName, fallback: Text?, translator_ids: List<Text> }

pub data Language {
  key tag: Text,
  settings: Settings,
  chain: List<Named>,
  translator_names: List<Text>,
  translation_count: Int,
}

pub fn named(db: State, tag: Str) -> Named { Named { tag, name: access.language(db, tag).name } }

// Every language but the original, in order of name.
pub fn translated(db: State) -> List<Named> {
  claim succeeds and result.all_distinct(it => it.tag)
  claim succeeds and every tag: Text {
    (db.languages.has(tag) and tag != db.languages.original) == any it in result { it.tag == tag }
  }

  tags = db.languages.by_tag.keys().filter(tag => tag != db.languages.original)
  tags.map(tag => named(db, tag)).sorted_by(language => unicode.name_key(language.name))
}

fn settings_of(db: State, tag: Str) -> Settings {
  saved = access.language(db, tag)
  Settings { name: saved.name, fallback: saved.fallback, translator_ids: db.teams.get(tag) else [] }
}

fn describe(db: State, tag: Str) -> Language {
  settings = settings_of(db, tag)
  Language {
    tag,
    chain: db.languages.chain(tag).map(step => named(db, step)),
    translator_names: settings.translator_ids.map(id => account.name_of(db, id)),
    translation_count: db.translations.count_under(tag),
    settings,
  }
}

// The original comes first.
export query list(_: User, db: State) -> List<Language> {
  [describe(db, db.languages.original)] + translated(db).map(it => describe(db, it.tag))
}

export query mine(user: User, db: State) -> List<Named> {
  translated(db).filter(language => db.translates(user.id, language.tag))
}

export mutation add(_: Staff, edit db: State, tag: Tag, name: LanguageName, fallback: Text) {
  claim if succeeds {
    not (old db).languages.has(tag) and db.languages.fallback(tag) == fallback
  }

  claim db.languages.differs_only_at((old db).languages, tag)

  if db.languages.has(tag) {
    fail calls.invalid("There's already a language with the tag {tag}.", field: "tag")
  }

  check_name_is_free(db, tag, name)
  check_fallback_exists(db, fallback)
  db.languages.add(tag, name, fallback)
}

export mutation update(_: Staff, edit db: State, tag: Text, change: Edit<Settings>) -> Settings {
  claim if succeeds {
    db.languages.fallback(tag) == change.over(settings_of(old db, tag)).fallback
  }

  claim db.languages.differs_only_at((old db).languages, tag)

  // Just those who were chosen may write in it, and nobody gains or loses another language.
  claim if succeeds and tag != db.languages.original {
    db.teams.row(tag) == change.over(settings_of(old db, tag)).translator_ids
  }

  claim db.teams.differs_only_at((old db).teams, tag)

  settings = change.over(settings_of(db, tag))
  check_name_is_free(db, tag, settings.name)
  if tag != db.languages.original {
    set_fallback(edit db, tag, settings.fallback else fail calls.invalid("Choose a fallback."))
    set_translators(edit db, tag, settings.translator_ids)
  } else if settings.fallback is not none or not settings.translator_ids.is_empty() {
    fail calls.invalid("The original has no fallback and no translators.")
  }

  db.languages.rename(tag, settings.name)
  settings_of(db, tag)
}

// Its translations go too, so this is refused if any has been added since the developer looked.
export mutation remove(_: Staff, edit db: State, tag: Text, translation_count: Seen<Int>) {
  claim if succeeds { not db.languages.has(tag) and db.teams.row(tag) is none }
  claim db.languages.differs_only_at((old db).languages, tag)
  claim db.teams.differs_only_at((old db).teams, tag)
  claim every key: (Text, Text) {
    key.0 == tag or identical(db.translations.row(key), (old db).translations.row(key))
  }

  name = access.language(db, tag).name
  if tag == db.languages.original { fail calls.invalid("The original can't be removed.") }
  if db.languages.dependents(tag).first() is some(dependent) {
    fail calls.invalid("{named(db, dependent).name} falls back on {name}. Change that first.")
  }

  translation_count.check_unchanged(db.translations.count_under(tag))
  db.languages.remove(tag)
  db.teams.remove(tag)
  for message_id in db.messages.all().keys() { db.translations.remove((tag, message_id)) }
}

// A new desk assumes that the product is written in English.
export mutation replace_original(_: Staff, edit db: State, tag: Tag, name: LanguageName) {
  if db.languages.by_tag.size > 1 {
    fail calls.invalid("The original can't be replaced while other languages fall back on it.")
  }

  db.languages = Languages(tag, name)
}

fn set_fallback(edit db: State, tag: Str, fallback: Str) {
  check_fallback_exists(db, fallback)
  if db.languages.redirect(tag, fallback) { return }
  fail calls.invalid(
    "That would make a loop, since {named(db, fallback).name} leads back to {named(db, tag).name}.",
    field: "fallback",
  )
}

fn set_translators(edit db: State, tag: Str, ids: [Text]) {
  if not ids.all(id => db.names.has(id)) {
    fail calls.invalid("One of those people is no longer on the team.")
  }

  if Set.of(ids).size < ids.size { fail calls.invalid("List each translator once.") }
  db.teams.put(tag, ids)
}

fn check_fallback_exists(db: State, fallback: Str) {
  if not db.languages.has(fallback) {
    fail calls.invalid("That fallback has been removed. Choose another.", field: "fallback")
  }
}

fn check_name_is_free(db: State, tag: Str, name: Str) {
  wanted = unicode.name_key(name)
  if db.languages.by_tag.any((other, it) => other != tag and unicode.name_key(it.name) == wanted) {
    fail calls.invalid("There's already a language called {name}.", field: "name")
  }
}
