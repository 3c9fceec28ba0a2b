import csv
import server/scenarios { TestClient, anonymous }
import ./boutique { open_boutique }
import ./main { play }
import ./messages { add_message, rewrite }
import ./screens
import ./sheet_downloads { download }
import ./shop { Shop }

with scenarios

pub fn upload(client: TestClient, file: [u8], tag: Str = "fr") -> Review {
  client.send(uploading(tag, file))
}

pub fn uploading(tag: Str, file: [u8]) -> calls.ExportCall<Review> {
  sent = Upload<max_file_bytes> {
    client_file_name: "a.csv",
    client_content_type: "text/csv",
    bytes: file,
  }

  Server.sheet_uploads.review(tag, sent)
}

// The boutique's "To do", as its translator hands it back.
pub fn filled_in(shop: Shop, pay: Str = "Payer") -> Text {
  texts: List<Text> = ["fr", pay, `Salut {name}`, "Soldes"]
  var rows = csv.rows(download(shop.bo, :to_do), ','), sheet = csv.Writer.for_programs(',')
  for i, text in texts {
    rows[i][2] = text
    sheet.write_row(rows[i])
  }

  sheet.take_text()
}

pub const by_hand = """
  fr;name;original
  Payer;pay;Pay
  Salut \{nom};hello;Hi \{name}
  Aide;help;Help
  Soldes;sale;-20% today
  Précédent;back;Back
  """

fn Review.verdicts(self) -> List<Verdict> { @rows.map(it => it.verdict) }

// ## Reviewing

test "an untouched download has nothing to save, however odd its wording" {
  play(() => {
    shop = open_boutique()
    plain = upload(shop.bo, download(shop.bo, :everything))
    expect plain.verdicts() == [:blank, :blank, :blank, :unchanged] and plain.completes == 0
    expect shop.entry("fr", "pay").status is :outdated

    for i, text in ["=1+1", "'=x", "'s ochtends", "007", "مرحبا", " a, b; \"c\"\nd "] {
      _ = add_message(shop.admin, "odd{i}", text, [])
      shop.translate("fr", "odd{i}", text)
    }

    file = download(shop.bo, :everything)
    expect csv.rows(file, ',').all(cells => cells.all(cell => not cell.starts_with("=")))
    expect upload(shop.bo, file).verdicts() == plain.verdicts() + List.filled(6, Verdict.unchanged)
  })
}

test "a file with no saved column can add translations, but replaces none" {
  play(() => {
    reviewed = upload(open_boutique().bo, by_hand)
    expect reviewed.rows.map(it => it.row.number) == [2, 3, 4, 5, 6] and reviewed.completes == 0
    expect reviewed.verdicts() == [
      :conflict("Acheter"),
      :invalid(`Keep {name} as it is, so that the product can fill it in.`),
      :unknown,
      :ready,
      :conflict("Retour"),
    ]
  })
}

test "a row that fits several verdicts gets the first" {
  play(() => {
    shop = open_boutique()
    too_long = "é".repeat(2_001)
    cases: List<(Text, Verdict)> = [
      ("help,Help,\u{a0} ,", :blank),
      ("back,Back,,Retour", :blank),
      ("Back,Back,Retour,", :unknown),
      (",Back,Retour,", :unknown),
      ("{"n".repeat(9_000)},Back,Retour,", :unknown),
      ("back,Back ,Retour,Autre", :rewritten("Back")),
      ("back,Back,Retour,Autre", :unchanged),
      ("pay,Pay,Acheter,", :conflict("Acheter")),
      ("sale,-20% today,{too_long},Soldes", :conflict("")),
      ("back,Back,{too_long},Retour", :invalid("Enter a translation of up to 2,000 characters.")),
      ("back,Back,{"é".repeat(2_000)},Retour", :ready),
      ("back,Back,Retour ,Retour", :ready),
    ]

    for (row, verdict) in cases {
      expect upload(shop.bo, "name,original,fr,saved\n{row}").verdicts() == [verdict]
    }
  })
}

test "a screen that's empty or already whole isn't one more" {
  play(() => {
    shop = open_boutique()
    _ = shop.admin.send(Server.screens.add("Empty"))
    shop.translate("fr", "hello", `Salut {name}`)
    file = "name,original,fr,saved\nback,Back,Précédent,Retour\npay,Pay,Payer,Acheter"
    expect upload(shop.bo, file).completes == 1
  })
}

test "a bad file is refused whole, and so is anyone but the language's translators" {
  play(() => {
    shop = open_boutique()
    file = filled_in(shop)
    expect upload(shop.bo, file, tag: "de") fails e and e.message.contains("has no “de” column")
    expect upload(shop.bo, file + "pay,Pay,Régler,,,") fails e
      and e.message.starts_with("Row 5 repeats the name “pay”")
    expect upload(shop.bo, file + `back,"Back`) fails e
      and e.message == "Row 5 isn't well-formed CSV: a quote isn't closed."
    windows_1252 = by_hand.bytes.replace("é", [0xe9])
    expect upload(shop.bo, windows_1252) fails e and e.message.starts_with("Row 6 isn't in UTF-8.")
    expect upload(shop.admin, file) fails e and e.kind is :forbidden
    expect upload(anonymous(), file) fails e and e.kind is :signed_out
  })
}
