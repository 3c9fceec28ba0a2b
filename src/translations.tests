import tasks
import server/scenarios { anonymous, kill, start }
import ./main { play }
import ./messages { Details }
import ./helpers/product { assign, rewrite, rewriting }
import ./helpers/shop { Shop }

test "a rewrite outdates a translation until its translator confirms it" with scenarios {
  play(() => {
    shop = Shop()
    rewrite(shop.admin, shop.id("pay"), "Pay now!")
    kill()
    start([])
    expect shop.entry("fr", "pay").status is :outdated
    shop.translate("fr", "pay", "Payer")
    expect shop.entry("fr", "pay").status is :current
  })
}

test "undoing a rewrite restores just the translations of those words" with scenarios {
  play(() => {
    shop = Shop()
    rewrite(shop.admin, shop.id("pay"), "Pay later")
    shop.translate("de", "pay", "Später zahlen")
    rewrite(shop.admin, shop.id("pay"), "Pay now")
    expect shop.entry("fr", "pay").status is :current
      and shop.entry("de", "pay").status is :outdated
  })
}

test "changing anything about a message but its wording outdates nothing" with scenarios {
  play(() => {
    shop = Shop()
    seen = shop.admin.send(Server.messages.get(shop.id("pay")))
    changed = Details { name: "buy", original: "Pay now", kind: :button, note: "Keep it short." }
    _ = shop.admin.send(Server.messages.update(shop.id("pay"), Edit.of(seen, changed)))
    expect shop.entry("fr", "buy").status is :current
  })
}

test "a save from before a rewrite is refused" with scenarios {
  play(() => {
    shop = Shop()
    late = shop.saving("de", "pay", "Jetzt zahlen")
    rewrite(shop.admin, shop.id("pay"), "Pay later")
    expect shop.bo.send(late) fails e and e.message.starts_with("The original was rewritten")
    expect shop.entry("de", "pay").status is :missing
  })
}

test "a save that races a rewrite isn't current, whichever wins" with scenarios {
  play(() => {
    shop = Shop()
    rewriting_pay = rewriting(shop.admin, shop.id("pay"), "Pay later")
    saving = shop.saving("de", "pay", "Jetzt zahlen")
    replies = simulate(only: [], () => tasks.map_index(2, i => {
      if i == 0 { shop.bo.post_call(saving) } else { shop.admin.post_call(rewriting_pay) }
    }))

    expected: Status = if replies[0].status() == 200 { :outdated } else { :missing }
    expect shop.entry("de", "pay").status == expected
  })
}

test "of two translators who save at once, one is told, and the other's is kept" with scenarios {
  play(() => {
    shop = Shop()
    rivals = [(copy shop.ann, "ann", "Régler"), (copy shop.bo, "bo", "Acheter")]
    saves = rivals.map(((_, _, text)) => shop.saving("fr", "pay", text))
    replies = simulate(only: [], () => tasks.map_index(2, i => rivals[i].0.post_call(saves[i])))

    winner = if replies[0].status() == 200 { 0 } else { 1 }
    expect replies[winner].status() == 200 and replies[1 - winner].contains("changed_elsewhere")
    saved = shop.entry("fr", "pay").saved
    expect saved?.author == rivals[winner].1 and saved?.text == rivals[winner].2
  })
}

test "a translation is saved just as it was typed, up to 2,000 characters" with scenarios {
  play(() => {
    shop = Shop()
    for typed in [Text(" Merci\u{a0}!\n"), "é".repeat(2_000)] {
      shop.translate("fr", "thanks", typed)
      expect shop.entry("fr", "thanks").saved?.text == typed
    }

    expect shop.translate("fr", "thanks", "é".repeat(2_001)) fails e
      and e.message == "Enter a translation of up to 2,000 characters."
  })
}

test "a translation is saved once, even if the server crashes or its disk fails" with scenarios {
  set_time_limit(120s)
  play(() => {
    shop = Shop()
    same_call = shop.bo.with_header("idempotency-key", "k1")
    saving = shop.saving("de", "pay", "Jetzt zahlen")
    _ = simulate(() => same_call.post_call(saving))
    expect same_call.send(saving) == "Jetzt zahlen"
    expect shop.entry("de", "pay").status is :current
  })
}

test "nobody replaces or removes a translation that they haven't seen" with scenarios {
  play(() => {
    shop = Shop()
    late = shop.saving("fr", "pay", "Régler")
    shop.translate("fr", "pay", "Payer maintenant")
    expect shop.bo.send(late) fails e and e.code == "changed_elsewhere"
    expect shop.bo.send(removing(shop, "Payer")) fails e and e.code == "changed_elsewhere"
    expect shop.entry("fr", "pay").saved?.author == "ann"
    shop.bo.send(removing(shop, "Payer maintenant"))
    expect shop.entry("fr", "pay").status is :missing
  })
}

fn removing(shop: Shop, seen: Text) -> calls.ExportCall<()> {
  Server.translations.remove("fr", shop.id("pay"), Seen.of(seen))
}

test "only today's translators of a language can write in it" with scenarios {
  play(() => {
    shop = Shop()
    saving = shop.saving("fr", "pay", "Régler")
    assign(shop.admin, "fr", [])
    for outsider in [copy shop.admin, copy shop.ann] {
      expect outsider.send(saving) fails e and e.message.starts_with("You don't translate French.")
      expect outsider.send(removing(shop, "Payer")) fails e and e.kind is :forbidden
    }

    expect anonymous().send(saving) fails e and e.kind is :signed_out
  })
}

test "a translation that's blank or breaks a placeholder is refused" with scenarios {
  play(() => {
    shop = Shop()
    for blank in ["", " \n", "\u{3000}\u{a0}"] {
      expect shop.translate("fr", "thanks", blank) fails e and e.message.starts_with("Enter a")
    }

    expect shop.translate("fr", "total", `Total : {montant}`) fails e
      and e.message.contains(`{amount}`)
  })
}
