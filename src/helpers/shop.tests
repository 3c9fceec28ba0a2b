// A small product for scenes to share. Its figures are easy to work out by hand.
//
//   Message   Screens                      French   Canadian French   German
//   back      Basket, Checkout, Receipt    yes
//   basket    Basket                       yes      yes
//   total     Checkout, Receipt
//   pay       Checkout                     yes
//   thanks    Receipt
//   unused
import calls { Edit, ExportCall }
import server/scenarios { TestClient }
import ../messages
import ../previews
import ../translations
import ./accounts { id_of, joined, signed_in }
import ./product { add_languages, add_message, assign, screen_id }

// Ann translates both kinds of French, and Bo translates French and German.
pub data Shop { admin: TestClient, ann: TestClient, bo: TestClient }

// It has its people and languages, but no messages.
pub fn Shop.empty() -> Shop {
  (admin, ann, bo) = (signed_in("admin"), joined("ann"), joined("bo"))
  (ann_id, bo_id) = (id_of(admin, "ann"), id_of(admin, "bo"))
  add_languages(admin)
  assign(admin, "fr", [ann_id, bo_id])
  assign(admin, "fr-CA", [ann_id])
  assign(admin, "de", [bo_id])
  Shop { admin, ann, bo }
}

pub fn Shop.new() -> Shop {
  shop = Shop.empty()
  admin = shop.admin
  _ = add_message(admin, "basket", "Your basket", ["Basket"])
  _ = add_message(admin, "thanks", "Thank you", ["Receipt"])
  _ = add_message(admin, "total", `Total: {amount}`, ["Checkout", "Receipt"])
  _ = add_message(admin, "pay", "Pay now", ["Checkout"])
  _ = add_message(admin, "back", "Go back", ["Basket", "Checkout", "Receipt"])
  _ = add_message(admin, "unused", "Coming soon", [])

  shop.translate("fr", "back", "Retour")
  shop.translate("fr", "basket", "Votre panier")
  shop.translate("fr", "pay", "Payer")
  shop.translate("fr-CA", "basket", "Ton panier")
  shop
}

pub fn Shop.id(self, name: Str) -> Text {
  copy (@admin.send(Server.messages.list()).first_where(it => it.name == name) else never).id
}

// The call that a page which was opened just now would send.
pub fn Shop.saving(self, tag: Str, name: Str, text: Str) -> ExportCall<Text> {
  id = @id(name)
  source = @admin.send(Server.messages.get(id)).original
  Server.translations.save(
    tag,
    id,
    source,
    Edit.of(@entry(tag, name).saved?.text else "", Text(text)),
  )
}

pub fn Shop.translate(self, tag: Str, name: Str, text: Str) {
  translator = if tag == "de" { @bo } else { @ann }
  _ = translator.send(@saving(tag, name, text))
}

pub fn Shop.entry(self, tag: Str, name: Str) -> translations.Entry {
  entries = @admin.send(Server.translations.of_message(@id(name)))
  copy (entries.first_where(entry => entry.language.tag == tag) else never)
}

// Gives the language and the lines, as in "fr: Votre panier | Retour".
pub fn Shop.preview(self, screen: Str, tag: Text) -> Text {
  it = @ann.send(Server.previews.one(screen_id(@ann, screen), tag)).preview
  "{it.language.tag}: {it.lines.map(line => line.text).join(" | ")}"
}

// Each message's French, as in "Retour by ann" or "none", with the oldest message first.
pub fn Shop.french(self) -> List<Text> {
  @admin.send(Server.messages.list()).sorted_by(it => it.id[..]).map(message => {
    @entry("fr", message.name).saved.map(it => "{it.text} by {it.author}") else "none"
  })
}
