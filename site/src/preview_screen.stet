// One of the product's screens, with the reason that it's shown in the language that it is.
import ../../src/account
import ../../src/languages
import ../../src/previews { Step }
import ./layout { Shell }
import ./parts { LanguageTabs, StatusBadge }
import ./phone { Phone, ShownIn }
import ./screen_forms { Arrangement, ScreenButtons }

view PreviewScreen(id: Text, edit language: Text? = none) at "/screens/{id}" in Shell {
  live explained = await Server.previews.one(id, @language)
  live all_languages = await Server.languages.list()
  live is_developer = await Server.account.is_developer()
  live preview = @explained.preview
  live asked = @explained.steps[0].language

  <title>{@preview.screen_name}</title>
  <header>
    <hgroup>
      <h1>{@preview.screen_name}</h1>
      <p><a href="/screens?language={@asked.tag}">"All screens"</a></p>
    </hgroup>
    if @is_developer { <ScreenButtons preview={@preview}/> }
  </header>
  <LanguageTabs all={@all_languages} selected={@asked.tag} on.select={@language = value}>
    <div class="beside-phone">
      <figure>
        <Phone preview={@preview} is_large={true}/>
        <figcaption><ShownIn preview={@preview} asked={@asked.tag}/></figcaption>
      </figure>
      <div class="columns">
        <div class="stack">
          <h2>"Along the chain"</h2>
          <Steps
            steps={@explained.steps}
            shown={@preview.language.tag}
            total={@preview.lines.size}
          />
        </div>
        if @is_developer { <Arrangement preview={@preview}/> }
      </div>
    </div>
  </LanguageTabs>
}

view Steps(steps: [Step], shown: Str, total: Int) {
  <ol class="steps">
    for step in steps key step.language.tag {
      <li class.shown={step.language.tag == shown}>
        <div class="row">
          <strong>{step.language.name}</strong>
          <small class="muted">
            "{total - step.lacks.size} of {total.with_noun("message", "messages")}"
          </small>
          if step.language.tag == shown { <span class="badge success">"Shown"</span> }
        </div>
        for lack in step.lacks {
          <p class="lack">
            <StatusBadge status={lack.status}/> " "
            <a href="/translate/{step.language.tag}/{lack.message_id}">{lack.original}</a>
          </p>
        }
      </li>
    }
  </ol>
}
