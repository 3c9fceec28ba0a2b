// The example in README.md, step by step.
import test_tabs { BrowserTab, css, open_tab, role }
import server/scenarios { checkpoint, wait }
import ./main { play }
import ./helpers/accounts { mailed_code, sign_in_by_form }

const two_screens = """
  \{
    "Cart": \{"cart": "Your cart", "back": "Back"},
    "Checkout": \{"pay": "Pay", "back": "Back"}
  }
  """

fn ranking(tab: BrowserTab) -> List<Text> {
  tab.click("Overview")
  tab.texts(css(".ranking strong, .ranking .effect small")).chunks(2).map(it => it.join(": "))
}

fn french_previews(tab: BrowserTab) -> List<Text> {
  tab.click("Screens")
  tab.click(role(:tab, "French"))
  tab.texts(css(".gallery .status, .phone p"))
}

test "the README's example runs as shown" with scenarios, test_tabs {
  play(() => {
    (admin, since) = (open_tab("/"), checkpoint())
    sign_in_by_form(admin, "admin", "a-password")
    for control in ["Account menu", "People", "Invite someone"] { admin.click(control) }
    admin.type("Their name", "Ann")
    admin.type("Their email", "ann@example.com")
    admin.click("Invite")

    for control in ["Languages", "Add a language"] { admin.click(control) }
    admin.type("Its name", "French")
    admin.type("Its tag", "fr")
    admin.click("Add")
    admin.type("Translators", "Ann")
    admin.click(role(:option, "Ann"))
    admin.click("Save")

    for control in ["Messages", "Import"] { admin.click(control) }
    admin.type("JSON", two_screens)
    admin.click("Import them")
    expect ranking(admin) == [
      "Back: Holds back 2 screens",
      "Your cart: Holds back 1 screen",
      "Pay: Holds back 1 screen",
    ]
    expect french_previews(admin)
      == ["Falls back to English", "Your cart", "Back", "Falls back to English", "Pay", "Back"]

    ann = open_tab("/reset#{mailed_code("ann", since)}", browser: "private window")
    ann.type("Password", "her-own-password")
    for control in ["Set password", "Sign in with it"] { ann.click(control) }
    sign_in_by_form(ann, "ann", "her-own-password")
    ann.click("Translate")
    for text in ["Retour", "Votre panier"] {
      ann.type("In French", text)
      ann.click("Save and go on")
      wait(2s)
    }

    expect ranking(ann) == ["Pay: Holds back 1 screen, would complete 1"]
    expect french_previews(ann)
      == ["Whole in French", "Votre panier", "Retour", "Falls back to English", "Pay", "Back"]
  })
}
