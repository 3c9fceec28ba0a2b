import calls { Edit }
import json
import test_tabs { css }
import server/scenarios
import ./importing
import ./main { play }
import ./translations
import ./verdicts { Verdict }
import ./helpers/product { rewrite }
import ./helpers/shop { Shop }
import ./helpers/spreadsheets { download, saving_ready, upload }

// Returns how many messages were new.
fn import_one(shop: Shop, name: Str, original: Text) -> Int {
  catalog = "\{\"Checkout\": \{\"{name}\": {json.encode(original)}}}"
  shop.admin.send(Server.importing.add_all(catalog))
}

fn translated_shop() -> Shop {
  shop = Shop.empty()
  expect import_one(shop, "crlf", "Line one\r\nLine two") == 1
  shop.translate("fr", "crlf", "Ligne un\nLigne deux")
  shop
}

test "undoing a rewrite on the page brings a translation back, after an import with CRLF"
    with scenarios, test_tabs {
  play(() => {
    shop = translated_shop()
    tab = shop.admin.open_tab("/messages/{shop.id("crlf")}")
    for (original, status) in [
      ("Line one\nLine two!", "Outdated"),
      ("Line one\nLine two", "Current"),
      ("Line one Line two", "Outdated"),
      ("Line one\nLine two", "Current"),
    ] {
      tab.type("Original wording", original)
      tab.click("Save")
      expect tab.texts(css(".list .badge")) == ["Missing", status, "Missing"]
    }

    for ending in ["\r\n", "\n"] {
      expect import_one(shop, "crlf", "Line one{ending}Line two") == 0
    }
  })
}

test "a file whose line endings were converted is unchanged, until it's edited" with scenarios {
  play(() => {
    shop = translated_shop()
    file = download(shop.ann, :everything).replace("\r\n", "\n").replace("\n", each("\r\n", "\n"))
    expect upload(shop.ann, file).rows.map(it => it.verdict) == [:unchanged]

    (before, after) = file.cut_text("Ligne un")
    reviewed = upload(shop.ann, "{before}Première ligne{after else never}")
    expect reviewed.rows.map(it => it.verdict) == [:ready]
    shop.ann.send(saving_ready(reviewed))
    expect shop.entry("fr", "crlf").status is :current
  })
}

const line_breaks: List<Text> = ["\n", "\r\n", "\r"]

// The last is as long as a wording can be.
const wordings: List<Text> = ["a\nb", "\n\na\n\n", "'\n=1,\n \"b\"", "a\n".repeat(1_000)]

test "a text is the same text by every way in, whichever line breaks it has" with scenarios {
  play(() => {
    (shop, first, second) = (Shop.empty(), each(line_breaks), each(line_breaks))
    for i, wording in wordings {
      (name, one, other) = ("m{i}", wording.replace("\n", first), wording.replace("\n", second))
      expect import_one(shop, name, one) == 1
      id = shop.id(name)
      _ = shop.ann.send(Server.translations.save("fr", id, other, Edit.of("", one)))

      expect import_one(shop, name, other) == 0
      rewrite(shop.admin, id, other)
      expect shop.entry("fr", name).status is :current

      // Any other change to a line break is a rewrite.
      for changed in [wording.replace("\n", " "), wording.replace("\n", "\u{2028}"), "a\n\r b"] {
        rewrite(shop.admin, id, changed)
        expect shop.entry("fr", name).status is :outdated
      }

      rewrite(shop.admin, id, one)
      expect shop.entry("fr", name).status is :current
    }

    file = download(shop.ann, :everything).replace("\r\n", "\n").replace("\r", "\n")
    reviewed = upload(shop.ann, file.replace("\n", second))
    expect reviewed.rows.map(it => it.verdict) == wordings.map(_ => Verdict.unchanged)
  })
}
