// Translating one message.
import calls
import editing { Draft }
import router
import extra/diff_view
import extra/prose_diff
import widgets/dialog
import widgets/shortcuts
import widgets/toasts
import ../../src/briefs { Brief }
import ../../src/translations { Saved }
import ./parts { Byline, StatusBadge, Words, direction }
import ./phone { Phone }
import ./reading_time { reading_time }

pub view TranslationEditor(brief: Brief, next: Href?) {
  // The page follows other people's changes, so the original can change while someone is typing.
  // A save vouches only for this wording, which changes only when they say that they've read more.
  var read_wording = brief.original

  <div class="card stack">
    <div class="row">
      <a href="/messages/{brief.message_id}"><code>{brief.name}</code></a>
      <span class="end"><StatusBadge status={brief.entry.status}/></span>
    </div>
    <p class="original"><Words text={brief.original} tag={brief.original_tag}/></p>
    if not brief.note.is_empty() { <p class="muted">{brief.note}</p> }
    if @read_wording != brief.original {
      <Rewrite
        title="The original has just been rewritten"
        from={@read_wording}
        to={brief.original}
      >
        <button on.click={@read_wording = brief.original}>"I've read the new wording"</button>
      </Rewrite>
    } else if brief.entry.saved is some(saved) and brief.entry.status is :outdated {
      <Rewrite title="Rewritten since it was translated" from={saved.source} to={brief.original}>
        <small>"Update the translation, or save it as it is if it's still right."</small>
      </Rewrite>
    }
    if brief.may_translate {
      <TranslationForm brief={brief} source={@read_wording} next={next} key={brief.message_id}/>
    } else {
      <ReadOnly brief={brief}/>
    }
  </div>
  if not brief.contexts.is_empty() { <Contexts brief={brief}/> }
}

view Rewrite(title: Str, from: Str, to: Str, children: view()) {
  <div class="rewrite" role="alert">
    <strong>{title}</strong>
    <diff_view.Prose
      before={prose_diff.from_text(from)}
      after={prose_diff.from_text(to)}
      whole_text={true}
    />
    <div>children()</div>
  </div>
}

const save_command = shortcuts.Command { id: 0, label: "Save", keys: "mod+enter" }

view TranslationForm(brief: Brief, source: Text, next: Href?) {
  live language = brief.entry.language

  // Nothing can be entered meanwhile, or it would pass for `source` if the rewrite were undone.
  live is_behind = source != brief.original
  var draft = Draft.of(Text(brief.entry.saved?.text else ""))
  var listener = shortcuts.Listener()

  // This is in the form's key, so that a reload doesn't put old typing under a new original.
  var first_source = source

  // An outdated translation opens ready to save, so a press that was meant for the message before
  // it would confirm it unread.
  live hold = reading_time()
  live is_too_soon = @hold.is_running
    and brief.entry.status is :outdated
    and brief.entry.saved?.text == @draft.text()

  <form
    edits={edit @draft}
    key="{brief.message_id} {@first_source}"
    on.keydown={if @listener.press(event, [save_command]) is not none { form.submit() }}
    on.submit={
      if @is_too_soon { return }
      destination = copy next
      await Server.translations.save(@language.tag, brief.message_id, source, form)
      toasts.show("Saved {brief.name}.", kind: :success, duration: 2s)
      if destination is some(address) { router.push(address) }
    }
  >
    <div>
      <label>
        "In {@language.name}"
        <textarea
          lang={@language.tag}
          dir={direction(@language.tag)}
          value={edit @draft}
          readonly={@is_behind}
          required
          autofocus
        ></textarea>
      </label>
    </div>
    if brief.hint is some(hint) {
      <p class="row hint">
        <button type="button" class="small" disabled={@is_behind} on.click={@draft.set(hint.text)}>
          "Start from {hint.language.name}"
        </button>
        <span class="muted"><Words text={hint.text} tag={hint.language.tag}/></span>
      </p>
    }
    <footer>
      <button class="primary" disabled={@is_behind or @is_too_soon}>
        if next is none { "Save" } else { "Save and go on" }
      </button>
      <span class="wide-only"><shortcuts.KeyCaps keys={save_command.keys}/></span>
      if brief.entry.saved is some(saved) {
        <span class="end"><Byline saved={saved}/></span>
        <RemoveButton brief={brief} saved={saved}/>
      }
    </footer>
  </form>
}

view RemoveButton(brief: Brief, saved: Saved) {
  live decision = calls.deciding_on(saved.text)

  fn remove() {
    question = "Remove this translation?"
    detail = "The screens that have this message will fall back on another language."
    if await dialog.confirm(question, detail: detail, accept: "Remove it", is_destructive: true) {
      await Server.translations.remove(brief.entry.language.tag, brief.message_id, @decision.seen)
    }
  }

  <button type="button" class="ghost small" on.click={await remove()}>"Remove"</button>
}

view ReadOnly(brief: Brief) {
  if brief.entry.saved is some(saved) {
    <p><Words text={saved.text} tag={brief.entry.language.tag}/></p>
    <Byline saved={saved}/>
  }
  <p class="alert">
    "You don't translate {brief.entry.language.name}. A developer can add you on the Languages page."
  </p>
}

view Contexts(brief: Brief) {
  <h2>"Where it appears"</h2>
  <div class="contexts">
    for preview in brief.contexts {
      <figure>
        <figcaption>
          <a href="/screens/{preview.screen_id}?language={brief.entry.language.tag}">
            {preview.screen_name}
          </a>
        </figcaption>
        <Phone preview={preview} marked_id={brief.message_id}/>
      </figure>
    }
  </div>
}
