// Bringing messages in from a product's code, and taking whole screens back to it.
import browser
import json { Json }
import extra/code_view
import widgets/dialog
import widgets/toasts
import ../../src/importing
import ../../src/previews { Gallery }
import ./layout { DialogButtons }

const example = `{ "Checkout": { "checkout.pay": "Pay now" } }`

pub view ImportDialog(on.close) {
  var catalog = ""

  <dialog.AlertDialog aria-label="Import messages" on.close={on.close()}>
    <h2>"Import messages"</h2>
    <form
      on.submit={
        added = await Server.importing.add_all(@catalog)
        toasts.show("Imported {added.with_noun("new message", "new messages")}.", kind: :success)
        on.close()
      }
    >
      <p>
        "Paste JSON with each screen's messages under its name. Screens share a message by repeating it."
      </p>
      <code>{example}</code>

      // Escape is the keyboard's way out of this field, so it mustn't close the dialog.
      <div on.keydown.escape.prevent={}>
        <code_view.CodeField aria-label="JSON" language="json" value={edit @catalog}/>
        <small class="muted wide-only">"Tab indents. To move on, press Escape and then Tab."</small>
      </div>
      <DialogButtons submit="Import them" on.close={on.close()}/>
    </form>
  </dialog.AlertDialog>
}

data BundledScreen is Json { language: Text, messages: Map<Text, Text> }

// A shared message is repeated under each of its screens, since they may be in different languages.
pub fn download(gallery: Gallery) {
  bundle = Map.of(gallery.previews, preview => {
    messages = Map.of(preview.lines, line => (line.name, line.text))
    (Text(preview.screen_name), BundledScreen { language: preview.language.tag, messages })
  })

  Files.download(File([json.pretty(json.encode(bundle))], "{gallery.asked.tag}.json"))
}
