// What the first page shows until there's something to translate.
import ../../src/overview { Overview }
import ../../src/sample

pub view GettingStarted(desk: Overview, is_developer: Bool) {
  <header>
    <hgroup>
      <h1>"One language to a screen"</h1>
      <p>
        "Each screen is previewed in the first language that covers all of it, so nobody reads a mixture."
      </p>
    </hgroup>
  </header>
  if is_developer {
    <div class="columns">
      <Task title="1. Add your languages" href="/languages" is_done={not desk.languages.is_empty()}>
        "Say which is the original, and give each of the others one to fall back on."
      </Task>
      <Task title="2. Enter your messages" href="/messages" is_done={not desk.screens.is_empty()}>
        "Write the original wording, and name the screens that share it."
      </Task>
      <Task title="3. Invite your translators" href="/people" is_done={false}>
        "Each gets a queue that starts with what holds back the most screens."
      </Task>
    </div>
    if desk.may_load_sample {
      <div class="empty">
        <p>
          "Or look around first, with a half-translated app for renting bikes. It stays until you delete it."
        </p>
        <button class="primary" on.click={await Server.sample.load()}>"Load the sample"</button>
      </div>
    }
  } else {
    <p class="empty">
      "There's nothing to translate until a developer adds languages and screens."
    </p>
  }
}

view Task(title: Str, href: Href, is_done: Bool, children: view()) {
  <div class="card stack">
    <div class="row">
      <h2><a href={href}>{title}</a></h2>
      if is_done { <span class="badge success">"Done"</span> }
    </div>
    <p class="muted">children()</p>
  </div>
}
