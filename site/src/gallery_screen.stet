// Every screen, as one language's readers would see it.
import icons { Icon }
import router
import widgets/dialog
import ../../src/account
import ../../src/languages
import ../../src/previews { Gallery }
import ../../src/screens
import ./catalogs
import ./layout { DialogButtons, Field, Shell }
import ./parts { LanguageTabs }
import ./phone { Phone, ShownIn }

view GalleryScreen(edit language: Text? = none) at "/screens" in Shell {
  live gallery = await Server.previews.all(@language)
  live all_languages = await Server.languages.list()
  live is_developer = await Server.account.is_developer()
  live tag = @gallery.asked.tag
  var is_adding = false

  <title>"Screens"</title>
  <header>
    <hgroup><h1>"Screens"</h1><p>{summary(@gallery)}</p></hgroup>
    <button on.click={catalogs.download(@gallery)}>
      <Icon name={icons.download}/>"Download {@tag}.json"
    </button>
    if @is_developer {
      <button class="primary" on.click={@is_adding = true}>"Add a screen"</button>
    }
  </header>
  <LanguageTabs all={@all_languages} selected={@tag} on.select={@language = value}>
    if @gallery.previews.is_empty() {
      <p class="empty">"Each screen that a developer names will be previewed here."</p>
    }
    <div class="gallery">
      for preview in @gallery.previews {
        <a href="/screens/{preview.screen_id}?language={@tag}">
          <div><h2>{preview.screen_name}</h2><ShownIn preview={preview} asked={@tag}/></div>
          <Phone preview={preview}/>
        </a>
      }
    </div>
  </LanguageTabs>
  if @is_adding { <NewScreenDialog on.close={@is_adding = false}/> }
}

fn summary(gallery: Gallery) -> Text {
  filled = gallery.previews.filter(preview => not preview.lines.is_empty())
  if filled.is_empty() { return "No screen has any messages yet." }
  whole = filled.count(preview => preview.language == gallery.asked)
  "{gallery.asked.name} readers get {whole} of {filled.size.with_noun("screen", "screens")} in their own language."
}

view NewScreenDialog(on.close) {
  <dialog.Dialog aria-label="New screen" on.close={on.close()}>
    <h2>"Add a screen"</h2>
    <form
      on.submit={
        id = await Server.screens.add(form)
        router.push("/screens/{id}")
      }
    >
      <Field label="Name" name="name" placeholder="Checkout" required/>
      <DialogButtons submit="Add" on.close={on.close()}/>
    </form>
  </dialog.Dialog>
}
