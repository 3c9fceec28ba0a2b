// The forms in which developers set up languages.
import calls
import editing { Draft }
import text_search
import widgets/combobox { MultiSelect, Option }
import widgets/dialog
import widgets/toasts
import ../../src/fallbacks { LanguageName, Tag }
import ../../src/languages { Language }
import ../../src/people
import ./layout { DialogButtons, Field }

pub view NewLanguageDialog(all: [Language], on.added: Text, on.close) {
  fn add(tag: Tag, name: LanguageName, fallback: Text) {
    await Server.languages.add(tag, name, fallback)
    on.added(tag)
    on.close()
  }

  <dialog.Dialog aria-label="New language" on.close={on.close()}>
    <h2>"Add a language"</h2>
    <form on.submit={await add(form)}>
      <Field label="Its name" name="name" placeholder="Brazilian Portuguese" required/>
      <Field label="Its tag" name="tag" placeholder="pt-BR" autocapitalize="off" required/>
      <label>
        "Its fallback"
        <select name="fallback">
          for other in all { <option value={other.tag}>{other.settings.name}</option> }
        </select>
      </label>
      <DialogButtons submit="Add" on.close={on.close()}/>
    </form>
  </dialog.Dialog>
}

pub view OriginalForm() {
  <form
    on.submit={
      await Server.languages.replace_original(form)
      toasts.show("The original has been set.", kind: :success)
    }
  >
    <p>"If your product is written in another language, say so before you add any more."</p>
    <Field label="Name" name="name" placeholder="Swedish" required/>
    <Field label="Tag" name="tag" placeholder="sv" autocapitalize="off" required/>
    <footer><button>"Set the original"</button></footer>
  </form>
}

pub view LanguageEditor(language: Language, all: [Language]) {
  var draft = Draft.of(language.settings)

  <form
    edits={edit @draft}
    key={language.tag}
    on.submit={
      await Server.languages.update(language.tag, form)
      toasts.show("The language has been saved.", kind: :success)
    }
  >
    <Field label="Name" value={edit @draft.name} required/>
    if language.settings.fallback is not none {
      <label>
        "Falls back on"
        <select value={edit @draft.fallback}>
          for other in all if other.tag != language.tag {
            would_loop = other.chain.any(step => step.tag == language.tag)
            <option value={other.tag} disabled={would_loop}>
              {other.settings.name}
              if would_loop { " (would loop)" }
            </option>
          }
        </select>
      </label>
      <TranslatorsField ids={edit @draft.translator_ids}/>
    }
    <footer>
      if language.settings.fallback is not none { <RemoveButton language={language}/> }
      <button>"Save"</button>
    </footer>
  </form>
}

view RemoveButton(language: Language) {
  fn remove() {
    (tag, count) = (language.tag, language.translation_count)
    question = "Remove {language.settings.name}?"
    detail = "{count.with_noun("translation", "translations")} will go too. This can't be undone."
    if await dialog.confirm(question, detail: detail, accept: "Remove it", is_destructive: true) {
      // allow(unchecked-edit): This is the very count that the question showed.
      await Server.languages.remove(tag, calls.Seen.of(count))
    }
  }

  <button type="button" class="ghost danger" on.click={await remove()}>"Remove"</button>
}

view TranslatorsField(edit ids: Draft<List<Text>>) {
  live everyone = Server.people.list()
  live options = (@everyone else []).map(person => Option { value: person.id, label: person.name })
  var search = ""

  fn option_for(id: Text) -> Option {
    @options.first_where(option => option.value == id) else Option { value: id, label: "…" }
  }

  <div class="picker" form-part={edit @ids}>
    <label for="translators">"Translators"</label>
    <MultiSelect
      id="translators"
      placeholder="Add someone"
      chosen={(@ids.value() else []).map(id => option_for(id))}
      options={@options.filter(option => text_search.contains(option.label, @search))}
      on.search={@search = value}
      on.change={@ids.set(value.map(option => option.value))}
    />
  </div>
}
