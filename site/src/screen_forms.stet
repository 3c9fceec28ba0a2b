// The controls with which developers change a screen.
import calls
import editing { Draft }
import icons { Icon }
import router
import text_search
import extra/sortable { Sortable }
import widgets/combobox { Combobox }
import widgets/dialog
import ../../src/messages
import ../../src/previews { Line, Preview }
import ../../src/screens
import ./layout { DialogButtons, Field }
import ./message_forms { NewMessageDialog }
import ./parts { Words }

pub view ScreenButtons(preview: Preview) {
  live decision = calls.deciding_on(preview.lines.map(line => line.message_id))
  var is_renaming = false

  fn delete() {
    question = "Delete {preview.screen_name}?"
    detail = "Its messages and their translations are kept."
    if await dialog.confirm(
      question,
      detail: detail,
      accept: "Delete the screen",
      is_destructive: true,
    ) {
      await Server.screens.delete(preview.screen_id, @decision.seen)
      router.push("/screens")
    }
  }

  <button on.click={@is_renaming = true}>"Rename"</button>
  <button class="ghost danger" on.click={await delete()}>"Delete"</button>
  if @is_renaming {
    <RenameDialog preview={preview} key={preview.screen_id} on.close={@is_renaming = false}/>
  }
}

view RenameDialog(preview: Preview, on.close) {
  var draft = Draft.of(preview.screen_name)

  <dialog.Dialog aria-label="Rename the screen" on.close={on.close()}>
    <h2>"Rename the screen"</h2>
    <form
      edits={edit @draft}
      key={preview.screen_id}
      on.submit={
        await Server.screens.rename(preview.screen_id, form)
        on.close()
      }
    >
      <Field label="Name" value={edit @draft} required/>
      <DialogButtons submit="Save" on.close={on.close()}/>
    </form>
  </dialog.Dialog>
}

// The screen's messages, to add to, take off and put in order.
pub view Arrangement(preview: Preview) {
  live moves = Server.screens.move.pending.map(call => (call.args.message_id, call.args.before))
  live lines = with_moves(preview.lines, @moves)
  var is_adding = false

  <div class="stack">
    <h2>"On this screen"</h2>
    <Sortable
      items={@lines}
      id={line => line.message_id}
      name={line => line.name}
      label="Messages on this screen"
      on.move={Server.screens.move(preview.screen_id, value.id, value.before)}
    >
      view row(line) {
        <a class="two-lines" href="/messages/{line.message_id}">
          <Words text={line.text} tag={preview.language.tag}/>
          <small>{line.name}</small>
        </a>
        <button
          class="ghost icon small end"
          aria-label="Take off {line.name}"
          on.click={await Server.screens.take_off(preview.screen_id, line.message_id)}
        >
          <Icon name={icons.x}/>
        </button>
      }
    </Sortable>
    <MessagePicker preview={preview}/>
    <button on.click={@is_adding = true}><Icon name={icons.plus}/>"New message"</button>
  </div>
  if @is_adding {
    <NewMessageDialog screen={preview.screen_name} on.close={@is_adding = false}/>
  }
}

// Shows the moves that the server hasn't answered yet, so that a row doesn't jump back meanwhile.
fn with_moves(take lines: List<Line>, moves: [(Text, Text?)]) -> List<Line> {
  for (id, before) in moves {
    moved = lines.remove(lines.find_where(line => line.message_id == id) else continue)
    lines.insert(lines.find_where(line => line.message_id == before) else lines.size, moved)
  }

  lines
}

view MessagePicker(preview: Preview) {
  var search = ""
  live all = Server.messages.list()
  live matches = (@all else []).filter(message => {
    not preview.lines.any(line => line.message_id == message.id)
      and text_search.contains("{message.name} {message.original}", @search)
  })

  <Combobox
    aria-label="Add a message"
    placeholder="Find a message to add"
    mode={:auto_highlight}
    text={@search}
    options={@matches[..min(@matches.size, 50)]}
    on.input={@search = value}
    on.pick={
      @search = ""
      Server.screens.put_on(preview.screen_id, value.id)
    }
  >
    view row(message) {
      <span class="two-lines">{message.original} <small>{message.name}</small></span>
    }
  </Combobox>
}
