// The desk that the scenes about spreadsheets start from. It has the Shop's people and languages.
//
//   Message   Original     Screens                French
//   sale      -20% today   Cart
//   hello     Hi {name}    Home
//   back      Back         Cart, Checkout, Home   Retour
//   pay       Pay          Cart, Checkout         Acheter, from when it read "Buy"
import ./messages { add_message, rewrite }
import ./shop { Shop }

// Bo translates French and German, and Ann wrote the French that's there.
pub fn open_boutique() -> Shop {
  shop = Shop.empty()
  _ = add_message(shop.admin, "sale", "-20% today", ["Cart"])
  _ = add_message(shop.admin, "hello", `Hi {name}`, ["Home"])
  _ = add_message(shop.admin, "back", "Back", ["Cart", "Checkout", "Home"])
  pay = add_message(shop.admin, "pay", "Buy", ["Cart", "Checkout"])
  shop.translate("fr", "back", "Retour")
  shop.translate("fr", "pay", "Acheter")
  rewrite(shop.admin, pay, "Pay")
  shop
}
