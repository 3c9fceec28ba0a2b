import server/scenarios
import ../share/placeholders
import ./account { signed_in }
import ./main { play }
import ./previews

test "the sample loads once, into an empty desk" with scenarios {
  play(() => {
    admin = signed_in("admin")
    admin.send(Server.sample.load())
    shown = admin.send(Server.previews.all("ca")).previews.map(it => it.language.tag)
    expect shown == ["es", "en", "es", "en", "ca", "es", "ca"]
    expect admin.send(Server.sample.load()) fails e and e.message.contains("empty desk")
  })
}

test "the sample's translations keep their placeholders" {
  for message in json.decode<Sample>(sample_json).messages {
    for _, text in message.translations {
      expect placeholders.mismatch(message.details.original, text) is none
    }
  }
}
