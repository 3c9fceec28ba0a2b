import calls { Edit }
import json
import test_tabs { css }
import server/scenarios
import ./importing
import ./main { play }
import ./messages { rewrite }
import ./sheet_downloads { download }
import ./sheet_uploads { saving_ready, upload }
import ./shop { Shop }

// Returns how many messages were new.
fn import_crlf(shop: Shop, original: Str) -> Int {
  shop.admin.send(Server.importing.add_all(json.fill(`{"Checkout": {"crlf": ?}}`, original)))
}

fn translated_shop() -> Shop {
  shop = Shop.empty()
  expect import_crlf(shop, "Line one\r\nLine two") == 1
  shop.translate("fr", "crlf", "Ligne un\nLigne deux")
  shop
}

test "undoing a rewrite on the page brings a translation back, after an import with CRLF"
    with scenarios, test_tabs {
  play(() => {
    shop = translated_shop()
    tab = shop.admin.open_tab("/messages/{shop.id("crlf")}")
    for (original, status) in [
      ("Line one\nLine two!", "Outdated"),
      ("Line one\nLine two", "Current"),
      ("Line one Line two", "Outdated"),
      ("Line one\nLine two", "Current"),
    ] {
      tab.type("Original wording", original)
      tab.click("Save")
      expect tab.texts(css(".list .badge")) == ["Missing", status, "Missing"]
    }

    for ending in ["\r\n", "\n"] { expect import_crlf(shop, "Line one{ending}Line two") == 0 }
  })
}

test "a file whose line endings were converted is unchanged, until it's edited" with scenarios {
  play(() => {
    shop = translated_shop()
    file = download(shop.ann, :everything).replace("\r\n", "\n").replace("\n", each("\r\n", "\n"))
    expect upload(shop.ann, file).rows.map(it => it.verdict) == [:unchanged]

    (before, after) = file.cut_text("Ligne un")
    reviewed = upload(shop.ann, "{before}Première ligne{after else never}")
    expect reviewed.rows.map(it => it.verdict) == [:ready]
    shop.ann.send(saving_ready(reviewed))
    expect shop.entry("fr", "crlf").status is :current
  })
}
