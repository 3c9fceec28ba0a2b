// Where translators work: a language's ranked queue, beside the message that's open.
import icons { Icon }
import router
import text_search
import widgets/tabs
import ../../src/backlog { Queue }
import ../../src/briefs
import ../../src/languages
import ./download_menu { DownloadMenu }
import ./layout { Shell }
import ./parts { StatusBadge, effect_of }
import ./translation_editor { TranslationEditor }
import ./upload_review { UploadButton, UploadStatus }

view ChooseLanguage() at "/translate" in Shell {
  live mine = await Server.languages.mine()

  task skip_the_choice {
    if @mine is [only] { router.replace("/translate/{only.tag}") }
  }

  <title>"Translate"</title>
  <h1>"Your languages"</h1>
  if @mine.is_empty() {
    <p class="empty">
      "You don't translate any yet. A developer can add you on the Languages page."
    </p>
  }
  <div class="choices">
    for language in @mine {
      <a class="card row" href="/translate/{language.tag}">
        <strong>{language.name}</strong>
        <Icon name={icons.arrow_right} class="end"/>
      </a>
    }
  </div>
}

type Shelf = wanted | done

view Workbench(tag: Text, children: view()) at "/translate/{tag}" in Shell {
  live queue = await Server.backlog.queue(tag)
  live all_languages = await Server.languages.list()
  live is_original = @all_languages.first()?.tag == tag
  live mine = await Server.languages.mine()
  var shelf = Shelf.wanted
  var search = ""

  <title>"Translate into {@queue.language.name}"</title>
  <header>
    <hgroup>
      <h1>{@queue.language.name}</h1>
      <p>"What holds back the most screens comes first."</p>
    </hgroup>
    <a class="button" href="/screens?language={tag}">"Preview its screens"</a>
    if not @is_original { <DownloadMenu tag={tag}/> }
    if @mine.any(it => it.tag == tag) {
      <UploadButton tag={tag}/>
      <a class="button" href="/translate/{tag}/replace">
        <Icon name={icons.replace}/>"Find and replace"
      </a>
    }
  </header>
  <UploadStatus tag={tag}/>
  <div class="workbench">
    <article class="stack">children()</article>
    <aside class="stack">
      <tabs.Tabs
        id="shelf"
        aria-label="Queue"
        items={Shelf.all}
        selected={@shelf}
        on.select={@shelf = value}
      >
        view label(it) {
          match it {
            :wanted => "To do ({@queue.wanted.size})"
            :done => "Done ({@queue.done.size})"
          }
        }
      </tabs.Tabs>
      <input type="search" aria-label="Search" placeholder="Search" value={edit @search}/>
      <tabs.Panel id="shelf">
        <QueueList queue={@queue} shelf={@shelf} search={@search}/>
      </tabs.Panel>
    </aside>
  </div>
}

view QueueList(queue: Queue, shelf: Shelf, search: Str) {
  live wanted = queue.wanted.filter(it => {
    shelf is :wanted and text_search.contains("{it.name} {it.original}", search)
  })

  live done = queue.done.filter(it => {
    shelf is :done and text_search.contains("{it.name} {it.original} {it.translation}", search)
  })

  if @wanted.is_empty() and @done.is_empty() { <p class="empty">"There's nothing here."</p> }
  <ol class="queue">
    for it in @wanted key it.gap.message_id row_height 64 {
      <QueueRow tag={queue.language.tag} id={it.gap.message_id}>
        <span class="two-lines">
          <strong>{it.original}</strong><small>{effect_of(it.gap)}</small>
        </span>
        if it.status is :outdated { <StatusBadge status={it.status}/> }
      </QueueRow>
    }
    for it in @done row_height 64 {
      <QueueRow tag={queue.language.tag} id={it.message_id}>
        <span class="two-lines">
          <strong>{it.original}</strong><small dir="auto">{it.translation}</small>
        </span>
      </QueueRow>
    }
  </ol>
}

view QueueRow(tag: Str, id: Str, children: view()) {
  live is_open = router.segments().last() == id

  <li>
    <a href="/translate/{tag}/{id}" aria-current={if @is_open { "true" }}>
      children()
    </a>
  </li>
}

view QueueStart(tag: Text) at "/translate/{tag}" in Workbench {
  live queue = await Server.backlog.queue(tag)

  task open_the_first {
    restart on @queue.wanted.size

    if @queue.wanted.first() is some(first) {
      router.replace("/translate/{tag}/{first.gap.message_id}")
    }
  }

  if @queue.wanted.is_empty() {
    <div class="empty">
      <Icon name={icons.party_popper}/>
      <h2>"All caught up"</h2>
      <p>"There's nothing left to translate into {@queue.language.name}."</p>
    </div>
  }
}

view OpenMessage(tag: Text, id: Text) at "/translate/{tag}/{id}" in Workbench {
  live brief = await Server.briefs.get(tag, id)
  live queue = await Server.backlog.queue(tag)

  <TranslationEditor brief={@brief} next={next_address(@queue, id)} key={@brief.message_id}/>
}

// Where a save leads. Someone who is only touching up a finished translation stays where they are.
fn next_address(queue: Queue, id: Str) -> Href? {
  tag = queue.language.tag
  position = try queue.wanted.find_where(it => it.gap.message_id == id)
  next = queue.wanted.get(position + 1) else return "/translate/{tag}"
  "/translate/{tag}/{next.gap.message_id}"
}
