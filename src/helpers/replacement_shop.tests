// The desk that the scenes about find and replace start from. It has the Shop's people and
// languages, and its messages are all on the screen Account.
import calls { Edit }
import ../translations
import ./product { add_message }
import ./shop { Shop }

// Each has its name, its original and its French.
const wordings: List<(Text, Text, Text)> = [
  ("send", "Send an email", "Envoyer un e-mail"),
  ("sent", `Sent to {email}`, `e-mail envoyé à {email}`),
  ("limit", "One email a day, and no more", "Un e-mail par jour, pas un e-mail de plus"),
  ("email", "Email", "E-mail"),
  ("back", "Back", "Retour"),
]

// Ann and Bo translate French, and Bo has written all of it.
pub fn open_replacement_shop() -> Shop {
  shop = Shop.empty()
  for (name, original, text) in wordings {
    id = add_message(shop.admin, name, original, ["Account"])
    _ = shop.bo.send(Server.translations.save("fr", id, original, Edit.of("", text)))
  }

  shop.translate("de", "send", "Eine e-mail senden")
  shop
}

// The French, in the order above.
pub fn french(shop: Shop) -> List<Text> {
  wordings.map(((name, _, _)) => {
    shop.entry("fr", name).saved.map(it => "{it.text} by {it.author}") else "none"
  })
}

pub const french_before: List<Text> = wordings.map(((_, _, text)) => "{text} by bo")
