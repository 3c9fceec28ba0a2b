// The forms in which developers enter and rewrite messages.
import editing { Draft }
import widgets/dialog
import widgets/toasts
import ../../src/messages { Details }
import ../../src/state { Kind, ScreenName }
import ./layout { DialogButtons, Field }
import ./screens_field { ScreensField }

pub view NewMessageDialog(screen: ScreenName? = none, on.close) {
  var draft = Draft<Details>.blank().preset((edit new) => {
    if screen is some(name) { new.screens.set([name]) }
  })

  // A stray click outside doesn't close this kind of dialog, and so can't lose what was typed.
  <dialog.AlertDialog aria-label="Enter a message" on.close={on.close()}>
    <h2>"Enter a message"</h2>
    <form
      edits={edit @draft}
      key={1}
      on.submit={
        _ = await Server.messages.add(form)
        toasts.show("The message has been added.", kind: :success)
        on.close()
      }
    >
      <MessageFields details={edit @draft}/>
      <DialogButtons submit="Add" on.close={on.close()}/>
    </form>
  </dialog.AlertDialog>
}

// `current_count` is how many translations a rewrite would outdate.
pub view MessageEditor(id: Text, saved: Details, current_count: Int) {
  var draft = Draft.of(saved)

  <form
    edits={edit @draft}
    key={id}
    on.submit={
      await Server.messages.update(id, form)
      toasts.show("The message has been saved.", kind: :success)
    }
  >
    <MessageFields details={edit @draft}/>
    if @draft.original.text() != saved.original and current_count > 0 {
      <p class="alert warning">
        "This rewrite will outdate {current_count.with_noun("translation", "translations")}."
      </p>
    }
    <footer><button class="primary">"Save"</button></footer>
  </form>
}

view MessageFields(edit details: Draft<Details>) {
  <Field
    label="Name"
    value={edit @details.name}
    placeholder="checkout.pay"
    autocapitalize="off"
    required
  />
  <div>
    <label>
      "Original wording" <textarea dir="auto" value={edit @details.original} required></textarea>
    </label>
  </div>
  <label>
    "Shown as"
    <select class="capitalized" value={edit @details.kind}>
      for kind in Kind.all { <option value={kind.name}>{kind.name}</option> }
    </select>
  </label>
  <ScreensField names={edit @details.screens}/>
  <Field label="Note for translators" value={edit @details.note}/>
}
