// The Shop that the scenes about spreadsheets start from. It has the usual people and languages.
//
//   Message   Original     Screens                French
//   sale      -20% today   Cart
//   hello     Hi {name}    Home
//   back      Back         Cart, Checkout, Home   Retour
//   pay       Pay          Cart, Checkout         Acheter, from when it read "Buy"
import csv
import ./product { add_message, rewrite }
import ./shop { Shop }
import ./spreadsheets { download }

// Bo translates French and German, and Ann wrote the French that's there.
pub fn open_sheet_shop() -> Shop {
  shop = Shop.empty()
  _ = add_message(shop.admin, "sale", "-20% today", ["Cart"])
  _ = add_message(shop.admin, "hello", `Hi {name}`, ["Home"])
  _ = add_message(shop.admin, "back", "Back", ["Cart", "Checkout", "Home"])
  pay = add_message(shop.admin, "pay", "Buy", ["Cart", "Checkout"])
  shop.translate("fr", "back", "Retour")
  shop.translate("fr", "pay", "Acheter")
  rewrite(shop.admin, pay, "Pay")
  shop
}

// Its "To do", as its translator hands it back.
pub fn filled_in(shop: Shop, pay: Str = "Payer") -> Text {
  texts: List<Text> = ["fr", pay, `Salut {name}`, "Soldes"]
  var rows = csv.rows(download(shop.bo, :to_do), ','), sheet = csv.Writer.for_programs(',')
  for i, text in texts {
    rows[i][2] = text
    sheet.write_row(rows[i])
  }

  sheet.take_text()
}

// What `shop.french()` gives at the start, and once Bo has saved that file.
pub const before_upload: List<Text> = ["none", "none", "Retour by ann", "Acheter by ann"]

pub const after_upload: List<Text> = [
  "Soldes by bo",
  `Salut {name} by bo`,
  "Retour by ann",
  "Payer by bo",
]

// A file that didn't start as a download.
pub const by_hand = """
  fr;name;original
  Payer;pay;Pay
  Salut \{nom};hello;Hi \{name}
  Aide;help;Help
  Soldes;sale;-20% today
  Précédent;back;Back
  """
