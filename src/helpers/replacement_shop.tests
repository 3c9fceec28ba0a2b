// The Shop that the scenes about find and replace start from. It has the usual people and
// languages, and its messages are all on the screen Account.
import calls { Edit }
import ../translations
import ./product { add_message }
import ./shop { Shop }

// Each has its name, its original and its French.
const wordings: List<(Text, Text, Text)> = [
  ("send", "Send an email", "Envoyer un e-mail"),
  ("sent", `Sent to {email}`, `e-mail envoyé à {email}`),
  ("limit", "One email a day, and no more", "Un e-mail par jour, pas un e-mail de plus"),
  ("email", "Email", "E-mail"),
  ("back", "Back", "Retour"),
]

// Ann and Bo translate French, and Bo has written all of it.
pub fn open_replacement_shop() -> Shop {
  shop = Shop.empty()
  for (name, original, text) in wordings {
    id = add_message(shop.admin, name, original, ["Account"])
    _ = shop.bo.send(Server.translations.save("fr", id, original, Edit.of("", text)))
  }

  shop.translate("de", "send", "Eine e-mail senden")
  shop
}

// What `shop.french()` gives at the start, and once Ann has replaced "e-mail" with "courriel".
pub const before_replacing: List<Text> = wordings.map(((_, _, text)) => "{text} by bo")

pub const after_replacing: List<Text> = [
  "Envoyer un courriel by ann",
  `courriel envoyé à {email} by ann`,
  "Un courriel par jour, pas un courriel de plus by ann",
  "E-mail by bo",
  "Retour by bo",
]
