// Every message of the product.
import calls
import extra/data_table { DataTable, FilterOption }
import widgets/dialog
import ../../src/account
import ../../src/messages { Listed }
import ./catalogs { ImportDialog }
import ./layout { Shell }
import ./message_forms { NewMessageDialog }

const standings = [
  FilterOption { value: "outdated", label: "Some outdated" },
  FilterOption { value: "missing", label: "Some missing, none outdated" },
  FilterOption { value: "current", label: "All current" },
]

view MessagesScreen() at "/messages" in Shell {
  live listed = await Server.messages.list()
  live is_developer = await Server.account.is_developer()
  live columns = [
    data_table.column("original", "Original", cell_class: "wrap"),
    data_table.column("name", "Name"),
    data_table.column("screens", "Screens", cell_class: "wrap"),
    data_table.column("standing", "Translations", options: standings),
  ]
  live table = data_table.table(
    @listed,
    message => message.id,
    @columns,
    default_sort: "name",
    selectable: @is_developer,
  )
  var is_adding = false
  var is_importing = false

  <title>"Messages"</title>
  <header>
    <hgroup>
      <h1>"Messages"</h1>
      <p>"The product's original wording, and the screens that share it."</p>
    </hgroup>
    if @is_developer {
      <button on.click={@is_importing = true}>"Import"</button>
      <button class="primary" on.click={@is_adding = true}>"New message"</button>
    }
  </header>
  <DataTable table={@table} label="Messages" empty="There are no messages yet.">
    view cell(message, field) {
      match field {
        "original" => <a class="row-link" href="/messages/{message.id}">{message.original}</a>
        "name" => <code>{message.name}</code>
        "screens" => if message.screens.is_empty() {
          <span class="muted">"None"</span>
        } else {
          {message.screens}
        }
        else => <Tally message={message}/>
      }
    }
    view buttons() {
      if not @table.selected.is_empty() {
        <DeleteButton chosen={@table.selected_rows()} on.deleted={@table.clear_selection()}/>
      }
    }
  </DataTable>
  if @is_importing { <ImportDialog on.close={@is_importing = false}/> }
  if @is_adding { <NewMessageDialog on.close={@is_adding = false}/> }
}

view DeleteButton(chosen: List<Listed>, on.deleted) {
  fn delete() {
    // allow(unchecked-edit): The question is worded from these very rows.
    seen = calls.Seen.of(chosen)
    question = "Delete {chosen.size.with_noun("message", "messages")}?"
    lost = chosen.sum(message => message.current + message.outdated)
    detail = "{lost.with_noun("translation", "translations")} will go too. This can't be undone."
    if await dialog.confirm(question, detail: detail, accept: "Delete", is_destructive: true) {
      await Server.messages.delete(seen)
      await on.deleted()
    }
  }

  <button class="danger" on.click={await delete()}>"Delete selected"</button>
}

view Tally(message: Listed) {
  if message.current > 0 {
    <span class="badge success">"{message.current} current"</span> " "
  }
  if message.outdated > 0 {
    <span class="badge warning">"{message.outdated} outdated"</span> " "
  }
  if message.missing > 0 { <span class="badge">"{message.missing} missing"</span> }
}
