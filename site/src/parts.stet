// Small views that several pages share.
import widgets/relative_time { RelativeTime }
import widgets/tabs
import ../../share/placeholders
import ../../share/tags
import ../../src/backlog { Gap }
import ../../src/coverage { Status }
import ../../src/languages { Language }
import ../../src/translations { Saved }

// Wording in its own language and direction, with its placeholders marked.
pub view Words(text: Str, tag: Str) {
  <span class="words" lang={tag} dir={direction(tag)}>
    for i, piece in placeholders.pieces(text) key i {
      if piece.placeholder is none { {piece.text} } else { <var dir="ltr">{piece.text}</var> }
    }
  </span>
}

pub fn direction(tag: Str) -> Literal {
  if tags.is_right_to_left(tag) { "rtl" } else { "ltr" }
}

pub view StatusBadge(status: Status) {
  match status {
    :missing => <span class="badge">"Missing"</span>
    :outdated => <span class="badge warning">"Outdated"</span>
    :current => <span class="badge success">"Current"</span>
  }
}

pub fn effect_of(gap: Gap) -> Text {
  if gap.holds_back == 0 { return "On no screen" }
  held = "Holds back {gap.holds_back.with_noun("screen", "screens")}"
  if gap.completes == 0 { held } else { "{held}, would complete {gap.completes}" }
}

pub view Byline(saved: Saved) {
  <small class="muted">
    "{saved.author} · " <RelativeTime at={saved.at} is_past={true}/>
  </small>
}

pub view LanguageTabs(all: [Language], selected: Text, on.select: Text, children: view()) {
  fn name_of(tag: Str) -> Text { all.first_where(it => it.tag == tag)?.settings.name else tag }

  <tabs.Tabs
    id="language"
    aria-label="Language"
    items={all.map(it => it.tag)}
    selected={selected}
    on.select={on.select(value)}
  >
    view label(tag) { {name_of(tag)} }
  </tabs.Tabs>
  <tabs.Panel id="language" class="stack">children()</tabs.Panel>
}
