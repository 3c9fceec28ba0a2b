// The languages, as a tree in which each one is under its fallback.
import icons { Icon }
import locale
import extra/tree_view
import extra/viewers/trees
import ../../src/account
import ../../src/languages { Language }
import ./language_forms { LanguageEditor, NewLanguageDialog, OriginalForm }
import ./layout { Shell }

view LanguagesScreen(edit tag: Text = "") at "/languages" in Shell {
  live all = await Server.languages.list()
  live is_developer = await Server.account.is_developer()
  live chosen = @all.first_where(language => language.tag == @tag) else @all[0]
  live outline = trees.from_records(@all, tree_item, language => language.settings.fallback)
  live tree =
    tree_view.tree(@outline, selected: @chosen.tag, selects_branches: true, on.select: @tag = value)
  var is_adding = false

  <title>"Languages"</title>
  <header>
    <hgroup>
      <h1>"Languages"</h1>
      <p>"Each falls back on the one that it's under, and every chain ends with the original."</p>
    </hgroup>
    if @is_developer {
      <button class="primary" on.click={@is_adding = true}>"Add a language"</button>
    }
  </header>
  <div class="columns">
    <div class="card"><tree_view.Rows tree={@tree} label="Fallbacks" style.max-height="70vh"/></div>
    <section class="stack">
      <h2>{@chosen.settings.name} " " <code>{@chosen.tag}</code></h2>
      <Chain language={@chosen}/>
      if @is_developer and @all.size == 1 {
        <OriginalForm key={@chosen.tag}/>
      } else if @is_developer {
        <LanguageEditor language={@chosen} all={@all} key={@chosen.tag}/>
      } else if not @chosen.translator_names.is_empty() {
        <p>"Translated by {locale.list(@chosen.translator_names)}."</p>
      }
    </section>
  </div>
  if @is_adding {
    <NewLanguageDialog all={@all} on.added={@tag = value} on.close={@is_adding = false}/>
  }
}

fn tree_item(language: Language) -> trees.Item {
  detail: Text = if language.settings.fallback is none {
    "Original"
  } else {
    language.translator_names.size.with_noun("translator", "translators")
  }

  trees.Item { id: language.tag, label: language.settings.name, detail, starts_open: true }
}

view Chain(language: Language) {
  if language.settings.fallback is none {
    <p class="muted">"Developers write in this language, so it covers every screen."</p>
  } else {
    <p class="muted">"Its readers get each screen in the first of these that covers all of it."</p>
    <p class="row chain">
      for i, step in language.chain {
        if i > 0 { <Icon name={icons.arrow_right}/> }
        <span class="badge" class.primary={i == 0}>{step.name}</span>
      }
    </p>
  }
}
