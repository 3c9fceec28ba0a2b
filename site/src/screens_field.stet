// Choosing a message's screens, or naming new ones. MultiSelect would end a new name at a comma or
// a semicolon, so this has its look, but only a line break ends one.
import editing { Draft }
import text_search
import unicode
import widgets/combobox { Combobox }
import widgets/toasts
import ../../src/screens
import ../../src/state { ScreenName }

pub view ScreensField(edit names: Draft<List<ScreenName>>) {
  live known = Server.screens.list()
  live chosen = @names.value() else []
  live chips = @chosen.filter(name => name != @correcting)
  live matches = (@known else [])
    .map(link => link.name)
    .filter(name => not @chips.has(name) and text_search.contains(name, @typed))
  var typed = ""

  // A name that's back in the field. It stays chosen until its correction is entered.
  var correcting: ScreenName? = none

  // Pressing Save enters what's typed. If its chip wrapped at once, Save would move from under the
  // pointer, so the chips stay as they are until the press is over.
  var chips_at_press: List<ScreenName>? = none

  task hold_chips_still {
    loop {
      await Window.wait_for(["mousedown"])
      @chips_at_press = @chips
      await Window.wait_for(["mouseup", "dragend", "contextmenu"])
      @chips_at_press = none
    }
  }

  fn choose(take entered: List<ScreenName>) {
    all = Set.of(@chips + entered).into_list()
    if Set.of(all) != Set.of(@chosen) { @names.set(all) }
    stop_typing()
  }

  fn stop_typing() {
    @typed = ""
    @correcting = none
  }

  fn enter(text: Str) {
    lines = text.replace("\r", "\n").lines().map(line => Text(unicode.trim(line)))
    valid = lines.filter_map(line => ScreenName.of(line))
    if valid.size < lines.count(line => not line.is_empty()) {
      toasts.show("Name a screen in up to 80 characters.", kind: :error)
    }

    choose(valid)
  }

  fn correct(name: ScreenName) {
    @typed = name
    @correcting = name
    Window.place_caret("screens", name)
  }

  fn press(key: KeyEvent) {
    is_typing = not @typed.is_empty() or @correcting is not none
    match key.key {
      "Enter" if is_typing => enter(@typed)
      "Escape" if @correcting is not none => stop_typing()
      "Backspace" if not is_typing and not key.repeat => correct(@chips.last() else return)
      else => return
    }

    key.prevent_default()
  }

  // The field would join several lines into one.
  fn paste(pasted: TextEvent) {
    if not pasted.text.has('\n') and not pasted.text.has('\r') { return }
    pasted.prevent_default()
    (start, end) = pasted.selection else (@typed.size, @typed.size)
    enter("{@typed[..start]}{pasted.text}{@typed[end..]}")
  }

  <div class="picker" form-part={edit @names}>
    <label for="screens">"On these screens"</label>
    <div class="multi-select">
      for name in (@chips_at_press else @chips) key name {
        <span class="chip">
          <button type="button" class="plain chip-name" on.click={correct(name)}>{name}</button>
          <button
            type="button"
            class="plain chip-remove"
            aria-label="Remove: {name}"
            on.click={
              @names.set(@chosen.filter(other => other != name))
              Window.focus("screens")
            }
          >
            "×"
          </button>
        </span>
      }
      <Combobox
        id="screens"
        placeholder={if @chips.is_empty() { "Pick one, or name a new one" }}
        no_options=""
        text={@typed}
        options={@matches}
        on.input={@typed = value}
        on.pick={choose([value])}
        on.keydown={press(event)}
        on.paste={paste(event)}
        on.blur={enter(@typed)}
      >
        view row(name) { {name} }
      </Combobox>
    </div>
  </div>
}
