// A preview, drawn as a phone. All the words inside it come from the preview, so that it shows one
// language alone.
import ../../src/previews { Preview }
import ./parts { Words, direction }

pub view Phone(preview: Preview, is_large: Bool = false, marked_id: Str = "") {
  <div class="phone" class.large={is_large} dir={direction(preview.language.tag)}>
    for line in preview.lines {
      <p class="line as-{line.kind.name}" class.marked={line.message_id == marked_id}>
        <Words text={line.text} tag={preview.language.tag}/>
      </p>
    }
  </div>
}

// Says which language a preview is in, and whether that's the one that was asked for.
pub view ShownIn(preview: Preview, asked: Str) {
  if preview.lines.is_empty() {
    <span class="status">"No messages yet"</span>
  } else if preview.language.tag == asked {
    <span class="status success">"Whole in {preview.language.name}"</span>
  } else {
    <span class="status warning">"Falls back to {preview.language.name}"</span>
  }
}
