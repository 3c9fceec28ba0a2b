import csv
import tasks
import server/scenarios { TestClient, anonymous, kill, start, wait }
import ./main { play }
import ./previews
import ./screens
import ./helpers/product { add_message, assign, rewrite, rewriting }
import ./helpers/sheet_shop { after_upload, before_upload, by_hand, filled_in, open_sheet_shop }
import ./helpers/shop { Shop }
import ./helpers/spreadsheets { download, saving_ready, upload }

with scenarios

fn Review.verdicts(self) -> List<Verdict> { @rows.map(it => it.verdict) }

// ## Reviewing

test "an untouched download has nothing to save, however odd its wording" {
  play(() => {
    shop = open_sheet_shop()
    plain = upload(shop.bo, download(shop.bo, :everything))
    expect plain.verdicts() == [:blank, :blank, :blank, :unchanged] and plain.completes == 0
    expect shop.entry("fr", "pay").status is :outdated

    for i, text in ["=1+1", "'=x", "'s ochtends", "007", "مرحبا", " a, b; \"c\"\nd "] {
      _ = add_message(shop.admin, "odd{i}", text, [])
      shop.translate("fr", "odd{i}", text)
    }

    file = download(shop.bo, :everything)
    expect csv.rows(file, ',').all(cells => cells.all(cell => not cell.starts_with("=")))
    expect upload(shop.bo, file).verdicts() == plain.verdicts() + List.filled(6, Verdict.unchanged)
  })
}

test "a file with no saved column can add translations, but replaces none" {
  play(() => {
    reviewed = upload(open_sheet_shop().bo, by_hand)
    expect reviewed.rows.map(it => it.row.number) == [2, 3, 4, 5, 6] and reviewed.completes == 0
    expect reviewed.verdicts() == [
      :conflict("Acheter"),
      :invalid(`Keep {name} as it is, so that the product can fill it in.`),
      :unknown,
      :ready,
      :conflict("Retour"),
    ]
  })
}

test "a row that fits several verdicts gets the first" {
  play(() => {
    shop = open_sheet_shop()
    too_long = "é".repeat(2_001)
    cases: List<(Text, Verdict)> = [
      ("help,Help,\u{a0} ,", :blank),
      ("back,Back,,Retour", :blank),
      ("Back,Back,Retour,", :unknown),
      (",Back,Retour,", :unknown),
      ("{"n".repeat(9_000)},Back,Retour,", :unknown),
      ("back,Back ,Retour,Autre", :rewritten("Back")),
      ("back,Back,Retour,Autre", :unchanged),
      ("pay,Pay,Acheter,", :conflict("Acheter")),
      ("sale,-20% today,{too_long},Soldes", :conflict("")),
      ("back,Back,{too_long},Retour", :invalid("Enter a translation of up to 2,000 characters.")),
      ("back,Back,{"é".repeat(2_000)},Retour", :ready),
      ("back,Back,Retour ,Retour", :ready),
    ]

    for (row, verdict) in cases {
      expect upload(shop.bo, "name,original,fr,saved\n{row}").verdicts() == [verdict]
    }
  })
}

test "a screen that's empty or already whole isn't one more" {
  play(() => {
    shop = open_sheet_shop()
    _ = shop.admin.send(Server.screens.add("Empty"))
    shop.translate("fr", "hello", `Salut {name}`)
    file = "name,original,fr,saved\nback,Back,Précédent,Retour\npay,Pay,Payer,Acheter"
    expect upload(shop.bo, file).completes == 1
  })
}

test "a bad file is refused whole, and so is anyone but the language's translators" {
  play(() => {
    shop = open_sheet_shop()
    file = filled_in(shop)
    expect upload(shop.bo, file, tag: "de") fails e and e.message.contains("has no “de” column")
    expect upload(shop.bo, file + "pay,Pay,Régler,,,") fails e
      and e.message.starts_with("Row 5 repeats the name “pay”")
    expect upload(shop.bo, file + `back,"Back`) fails e
      and e.message == "Row 5 isn't well-formed CSV: a quote isn't closed."
    windows_1252 = by_hand.bytes.replace("é", [0xe9])
    expect upload(shop.bo, windows_1252) fails e and e.message.starts_with("Row 6 isn't in UTF-8.")
    expect upload(shop.admin, file) fails e and e.kind is :forbidden
    expect upload(anonymous(), file) fails e and e.kind is :signed_out
  })
}

// ## Saving

// The languages of Cart, Checkout and Home.
fn previewed(shop: Shop, tag: Text) -> List<Text> {
  shop.admin.send(Server.previews.all(tag)).previews.map(it => it.language.tag)
}

test "a filled-in file makes its screens whole, but not until it's saved" {
  play(() => {
    shop = open_sheet_shop()
    file = filled_in(shop)
    reviewed = upload(shop.bo, file)
    expect reviewed.verdicts() == [:ready, :ready, :ready] and reviewed.completes == 3
    expect previewed(shop, "fr") == ["en", "en", "en"] and shop.french() == before_upload

    shop.bo.send(saving_ready(reviewed))
    kill()
    start([])
    for tag in ["fr", "fr-CA"] { expect previewed(shop, tag) == ["fr", "fr", "fr"] }
    expect previewed(shop, "de") == ["en", "en", "en"] and shop.french() == after_upload
    expect upload(shop.bo, file).verdicts() == [:unchanged, :unchanged, :unchanged]
  })
}

test "a row that repeats an outdated translation confirms it" {
  play(() => {
    shop = open_sheet_shop()
    shop.bo.send(saving_ready(upload(shop.bo, filled_in(shop, pay: "Acheter"))))
    expect shop.entry("fr", "pay").status is :current and shop.french()[3] == "Acheter by bo"
  })
}

test "a rewrite stops its row, and all of a save that was reviewed before it" {
  play(() => {
    shop = open_sheet_shop()
    file = filled_in(shop)
    early = upload(shop.bo, file)
    rewrite(shop.admin, shop.id("pay"), "Pay later")
    expect shop.bo.send(saving_ready(early)) fails e and e.code == "stale_review"
    expect shop.french() == before_upload

    fresh = upload(shop.bo, file)
    expect fresh.verdicts() == [:rewritten("Pay later"), :ready, :ready] and fresh.completes == 1
    shop.bo.send(saving_ready(fresh))
    expect previewed(shop, "fr") == ["en", "en", "fr"]
  })
}

test "a rival's translation stays, and stops all of a save that was reviewed before it" {
  play(() => {
    shop = open_sheet_shop()
    file = filled_in(shop)
    early = upload(shop.bo, file)
    (text, verdict) = each(
      (`Bonjour {name}`, Verdict.conflict(`Bonjour {name}`)),
      (`Salut {name}`, Verdict.unchanged),
    )
    shop.translate("fr", "hello", text)
    rivals = shop.entry("fr", "hello")
    expect shop.bo.send(saving_ready(early)) fails e and e.code == "stale_review"
    expect shop.french() == ["none", "{text} by ann", "Retour by ann", "Acheter by ann"]

    wait(1m)
    fresh = upload(shop.bo, file)
    expect fresh.verdicts() == [:ready, verdict, :ready] and fresh.completes == 2
    shop.bo.send(saving_ready(fresh))
    expect shop.entry("fr", "hello") == rivals and previewed(shop, "fr") == ["fr", "fr", "fr"]
  })
}

test "a save is refused if it has a name twice, or its language has been taken away" {
  play(() => {
    shop = open_sheet_shop()
    reviewed = upload(shop.bo, filled_in(shop))
    twice = Review { ..reviewed, rows: reviewed.rows + reviewed.rows }
    expect shop.bo.send(saving_ready(twice)) fails e and e.message.contains("repeats the name")
    assign(shop.admin, "fr", [])
    expect shop.bo.send(saving_ready(reviewed)) fails e and e.kind is :forbidden
    expect shop.french() == before_upload
  })
}

test "a save that races a rewrite and a rival keeps all of its rows or none" {
  set_time_limit(120s)
  play(() => {
    shop = open_sheet_shop()
    rewriting_pay = rewriting(shop.admin, shop.id("pay"), "Pay later")
    typing = shop.saving("fr", "hello", `Bonjour {name}`)
    saving = saving_ready(upload(shop.bo, filled_in(shop)))
    replies = simulate(only: [], () => tasks.map_index(3, i => match i {
      0 => shop.bo.post_call(saving)
      1 => shop.ann.post_call(typing)
      else => shop.admin.post_call(rewriting_pay)
    }))

    is_kept = replies[0].status() == 200
    rivals: List<Text> = ["none", `Bonjour {name} by ann`, "Retour by ann", "Acheter by ann"]
    expect is_kept != (replies[1].status() == 200)
    expect shop.french() == if is_kept { after_upload } else { rivals }
    expect shop.entry("fr", "pay").status is :outdated
  })
}

test "a save keeps all of its rows or none, even if the server crashes or its disk fails" {
  set_time_limit(120s)
  play(() => {
    shop = open_sheet_shop()
    same_call = shop.bo.with_header("idempotency-key", "k1")
    saving = saving_ready(upload(shop.bo, filled_in(shop)))
    _ = simulate(() => same_call.post_call(saving))
    expect shop.french() == before_upload or shop.french() == after_upload
    same_call.send(saving)
    expect shop.french() == after_upload
  })
}
