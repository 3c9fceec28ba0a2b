import test_tabs
import server/scenarios
import ../share/placeholders
import ./languages
import ./main { play }
import ./previews
import ./helpers/accounts { joined, signed_in }

test "an empty desk offers the sample to a developer alone" with scenarios, test_tabs {
  play(() => {
    expect not joined("ann").open_tab("/").is_visible("Load the sample")
    tab = signed_in("admin").open_tab("/")
    tab.click("Load the sample")
    expect tab.is_visible("Translate these first")
  })
}

test "the sample loads once, into an empty desk" with scenarios {
  play(() => {
    admin = signed_in("admin")
    admin.send(Server.sample.load())
    shown = admin.send(Server.previews.all("ca")).previews.map(it => it.language.tag)
    expect shown == ["es", "en", "es", "en", "ca", "es", "ca"]
    expect admin.send(Server.sample.load()) fails e and e.message.contains("empty desk")
  })
}

test "the sample makes English the original, and gives its loader the other languages"
    with scenarios {
  play(() => {
    dev = joined("dev", :developer)
    dev.send(Server.languages.replace_original("sv", "Swedish"))
    dev.send(Server.sample.load())
    tags = dev.send(Server.languages.list()).map(it => it.tag)
    expect tags[0] == "en" and tags.size > 1 and not tags.has("sv")
    expect dev.send(Server.languages.mine()).map(it => it.tag) == tags[1..]
  })
}

test "the sample's translations keep their placeholders" {
  for message in json.decode<Sample>(sample_json).messages {
    for _, text in message.translations {
      expect placeholders.mismatch(message.details.original, text) is none
    }
  }
}
