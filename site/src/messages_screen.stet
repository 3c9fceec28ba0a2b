// Every message of the product.
import extra/data_table { DataTable }
import ../../src/messages
import ./layout { Shell }

view MessagesScreen() at "/" in Shell {
  live listed = await Server.messages.list()
  live columns = [data_table.column("name", "Name"), data_table.column("original", "Wording")]
  live table = data_table.table(@listed, message => message.id, @columns)

  <title>"Messages"</title>
  <h1>"Messages"</h1>
  <DataTable table={@table} label="Messages" empty="There are no messages yet."/>
}
