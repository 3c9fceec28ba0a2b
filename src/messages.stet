// The product's messages, which developers enter in the original language.
import calls
import fields
import server/backend { Staff, Tx, User }
import ./state { Kind, Message, MessageName, Note, State, Wording }

// What a developer enters about a message.
pub data Details { name: MessageName, original: Wording, kind: Kind = :text, note: Note = "" }

pub data Listed { key id: Text, name: Text, original: Text }

pub Listed is fields.Fields

export query list(_: User, db: State) -> List<Listed> {
  db.messages.all_by(it => it.name).map(row => {
    message = row.value()
    Listed { id: row.key(), name: message.name, original: message.original }
  })
}

export mutation add(_: Staff, edit db: State, edit tx: Tx, details: Details) -> Text {
  Details { name, original, kind, note } = details
  if db.messages.find(it => it.name, name) is not none {
    fail calls.invalid("There's already a message called {name}.", field: "name")
  }

  id = tx.new_id()
  db.messages.insert(id, Message { name, original, kind, note })
  id
}
