import test_tabs { role }
import server/scenarios { TestClient, anonymous }
import ./main { play }
import ./messages { Details }
import ./helpers/sheet_shop { open_sheet_shop }
import ./helpers/spreadsheets { download }

const to_do = "\u{feff}name,original,fr,saved,note,screens\r\n"
  + "pay,Pay,,Acheter,,\"Cart, Checkout\"\r\n"
  + "hello,Hi \{name},,,,Home\r\n"
  + `"sale","'-20% today","","","","Cart"`
  + "\r\n"

const everything = to_do + "back,Back,Retour,Retour,,\"Cart, Checkout, Home\"\r\n"

test "anyone on the team downloads what's to do, or everything" with scenarios, test_tabs {
  play(() => {
    tab = open_sheet_shop().admin.open_tab("/translate/fr")
    for choice in ["To do", "Everything"] {
      tab.click("Download")
      tab.click(role(:menuitem, choice))
    }

    expect tab.downloads().map(file => file.name) == ["fr-to_do.csv", "fr-everything.csv"]
    expect tab.downloads().map(file => file.text()) == [to_do, everything]
    tab.visit("/translate/en")
    expect tab.is_visible("All caught up") and not tab.is_visible("Download")
  })
}

test "a name, a note and a screen can't run as formulas either" with scenarios {
  play(() => {
    shop = open_sheet_shop()
    details = Details { name: "-a", original: "+b", note: "=c", screens: ["@d"] }
    _ = shop.admin.send(Server.messages.add(details))
    expect download(shop.ann, :to_do).replace(`"`, "").contains("\r\n'-a,'+b,,,'=c,'@d\r\n")
  })
}

test "there's no download for a visitor, the original or an unknown language" with scenarios {
  play(() => {
    shop = open_sheet_shop()
    expect download(anonymous(), :everything) fails e and e.kind is :signed_out
    expect shop.ann.send(Server.sheet_downloads.get("en", :to_do)) fails e and e.kind is :invalid
    expect shop.ann.send(Server.sheet_downloads.get("it", :to_do)) fails e and e.kind is :not_found
  })
}
