import server/scenarios
import ./main { play }
import ./screens
import ./helpers/product { rewrite, screen_id }
import ./helpers/shop { Shop }

// Each is a name, the screens that it holds back, and those that it would complete.
fn ranking(shop: Shop, tag: Str) -> List<Text> {
  left = shop.ann.send(Server.backlog.queue(tag)).wanted
  left.map(it => "{it.name} {it.gap.holds_back} {it.gap.completes}")
}

test "what's missing is ranked by the screens that it holds back" with scenarios {
  play(() => {
    shop = Shop()
    expect ranking(shop, "fr") == ["total 2 1", "thanks 1 0", "unused 0 0"]
    expect ranking(shop, "fr-CA")
      == ["back 3 1", "total 2 0", "thanks 1 0", "pay 1 0", "unused 0 0"]
  })
}

test "a tie goes to what completes a screen, and then to the older message" with scenarios {
  play(() => {
    shop = Shop()
    shop.translate("de", "total", `Summe: {amount}`)
    expect ranking(shop, "de")[1..4] == ["basket 1 0", "thanks 1 0", "pay 1 0"]
    shop.translate("de", "back", "Zurück")
    shop.admin.send(Server.screens.put_on(screen_id(shop.admin, "Basket"), shop.id("unused")))
    expect ranking(shop, "de") == ["thanks 1 1", "pay 1 1", "basket 1 0", "unused 1 0"]
  })
}

test "a rewritten message is back in the ranking, and no longer done" with scenarios {
  play(() => {
    shop = Shop()
    rewrite(shop.admin, shop.id("back"), "Keep shopping")
    expect ranking(shop, "fr") == ["back 3 1", "total 2 0", "thanks 1 0", "unused 0 0"]
    expect shop.ann.send(Server.backlog.queue("fr")).done.map(it => it.name) == ["basket", "pay"]
  })
}
