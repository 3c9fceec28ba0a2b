// The product's languages, and the chain that each one falls back along.
import server/store
import ../share/tags

// Tags are told apart by their spelling, so only the usual capitals are accepted.
pub type Tag = Text where tags.is_well_formed(it), "Enter a tag such as fr, pt-BR or zh-Hant."

pub type LanguageName = Text
  where not it.is_blank() and it.char_count() <= 60, "Enter a name of up to 60 characters."

// `depth` is the number of steps from this language to the original.
pub data Language { name: LanguageName, fallback: Text?, depth: Int }

// Every step along a chain leads to a smaller depth, so no chain can come back on itself. Other
// modules can't write these fields.
pub type Languages { pub readonly original: Text, pub readonly by_tag: Map<Text, Language> }
  claim @by_tag.has(@original)
  claim every tag, language in @by_tag {
    language.depth >= 0 and (language.fallback is none) == (tag == @original)
  }
  claim every _, language in @by_tag {
    if language.fallback is some(next) {
      @by_tag.get(next) is some(fallback) and language.depth == fallback.depth + 1
    }
  }

pub Languages is store.Row

pub fn Languages.new(original: Str, name: LanguageName) -> Languages {
  claim result.original == original and result.by_tag.size == 1

  var by_tag = Map<Text, Language>()
  by_tag[original] = Language { name, fallback: none, depth: 0 }
  Languages { original, by_tag }
}

pub fn Languages.has(self, tag: Str) -> Bool { @by_tag.has(tag) }

pub fn Languages.fallback(self, tag: Str) -> Text? {
  language = try @by_tag.get(tag)
  language.fallback
}

fn Languages.depth(self, tag: Str) -> Int { @by_tag.get(tag)?.depth else 0 }

// The language itself, then its fallback, and so on.
pub fn Languages.chain(self, tag: Str) -> List<Text> {
  require @has(tag)
  claim terminates
  claim result.size > 0 and result[0] == tag and result[result.size - 1] == @original
  claim every i in 1..result.size { @fallback(result[i - 1]) == result[i] }
  claim every along in result { @has(along) }

  // A chain never loops.
  claim every later in 0..result.size {
    every earlier in 0..later { result[earlier] != result[later] }
  }

  var chain: List<Text> = [tag]
  loop {
    invariant every i in 0..chain.size { @has(chain[i]) and @depth(chain[i]) == @depth(tag) - i }
    decreases @depth(chain[chain.size - 1])

    chain.push(@fallback(chain[chain.size - 1]) else return chain)
  }
}

// Whether the chain that starts with `start` has `tag` in it.
fn Languages.reaches(self, start: Str, tag: Str) -> Bool {
  claim terminates
  claim if result { @depth(start) >= @depth(tag) }
  decreases @depth(start)

  // allow(deep-input): It takes at most one step for each language that a developer has added.
  start == tag or (@fallback(start) is some(next) and @reaches(next, tag))
}

proof fn reaches_follows_chain(languages: Languages, chain: [Text], tag: Str) {
  require chain.size > 0 and chain[chain.size - 1] == languages.original
  require every i in 1..chain.size { languages.fallback(chain[i - 1]) == chain[i] }
  claim languages.reaches(chain[0], tag) == any along in chain { along == tag }

  if chain.size > 1 { reaches_follows_chain(languages, chain[1..], tag) }
}

pub fn Languages.add(edit self, tag: Str, name: LanguageName, fallback: Str) {
  require not @has(tag) and @has(fallback)
  claim @by_tag.get(tag)?.name == name and @fallback(tag) == fallback
  claim @differs_only_at(old self, tag)

  @by_tag[tag] = Language { name, fallback, depth: @depth(fallback) + 1 }
}

pub fn Languages.rename(edit self, tag: Str, name: LanguageName) {
  claim if old @has(tag) { @by_tag.get(tag)?.name == name } else { not @has(tag) }
  claim @fallback(tag) == old @fallback(tag)
  claim @differs_only_at(old self, tag)

  if edit @by_tag.get(tag) is some(language) { language.name = name }
}

// Returns false if the new fallback leads back to this language, which would make a loop.
pub fn Languages.redirect(edit self, tag: Str, fallback: Str) -> Bool {
  require @has(tag) and @has(fallback) and tag != @original
  claim result == not old @reaches(fallback, tag)
  claim result == not (old self).chain(fallback).has(tag)
  claim if result { @fallback(tag) == fallback } else { identical(self, old self) }
  claim @by_tag.get(tag)?.name == (old @by_tag).get(tag)?.name
  claim @differs_only_at(old self, tag)

  proof reaches_follows_chain(self, @chain(fallback), tag)
  if @reaches(fallback, tag) { return false }

  var by_tag = copy @by_tag
  for other, edit language in by_tag {
    if other == tag { language.fallback = fallback }

    // The languages that fall back on this one move with it.
    if @reaches(other, tag) { language.depth += @depth(fallback) + 1 - @depth(tag) }
  }

  @by_tag = by_tag
  true
}

// The languages that fall back directly on this one.
pub fn Languages.dependents(self, tag: Str) -> List<Text> {
  claim every other: Text { result.has(other) == (@fallback(other) == tag) }

  @by_tag.keys().filter(other => @fallback(other) == tag)
}

pub fn Languages.remove(edit self, tag: Str) {
  require tag != @original and @dependents(tag).is_empty()
  claim not @has(tag)
  claim @differs_only_at(old self, tag)

  @by_tag.retain((other, _) => other != tag)
}

// Whether no other language has come or gone, and each has the name and the fallback that it had.
pub spec fn Languages.differs_only_at(self, was: Languages, tag: Str) -> Bool {
  @original == was.original and every other: Text {
    other == tag
      or (@by_tag.get(other)?.name == was.by_tag.get(other)?.name
        and @fallback(other) == was.fallback(other))
  }
}
