// What the server saves, and the rules that it follows. Rows are held in memory, and each change is
// synced to a log on disk before the reply is sent.
import unicode
import server/members
import server/saved_state
import server/store
import ../share/line_breaks { with_lf }
import ./fallbacks { Languages }
import ./roles { Role }

// A form shows the message that follows each `where`.
pub type UserName = Text
  where not it.is_blank() and it.char_count() <= 100, "Enter a name of up to 100 characters."

// What the product's code calls a message.
pub type MessageName = Text
  where 1 <= it.size <= 120
      and it.bytes.all(c => c is 'a'..='z' | 'A'..='Z' | '0'..='9' | '.' | '_' | '-'),
    "Enter a name such as checkout.pay, of up to 120 letters, digits, dots, dashes and underscores."

// It has no CR, so wordings that differ only in their kind of line break are equal. Pass whatever
// comes in through `with_lf`.
pub type Wording = Text
  where not it.is_blank() and it.char_count() <= 2_000 and not it.has('\r'),
    "Enter wording of up to 2,000 characters."

pub type Note = Text where it.char_count() <= 500, "Keep the note to 500 characters."

// How a preview draws a message.
pub type Kind = heading | text | field | button | link

pub data Message { name: MessageName, original: Wording, kind: Kind = :text, note: Note = "" }

pub Message is store.Row {
  version = 2
  fn upgrade(take old: MessageV1) -> Message {
    Message { name: old.name, original: upgraded(old.original), kind: old.kind, note: old.note }
  }
}

pub data MessageIndexes { name: store.Index<Text> }

pub MessageIndexes is store.Indexes<Text, Message> {
  fn add_keys(edit self, _id: Text, message: Message) { @name.add_unique(message.name) }
}

pub type ScreenName = Text
  where not it.is_blank() and it.char_count() <= 80, "Name the screen in up to 80 characters."

pub data Screen { name: ScreenName, message_ids: List<Text> = [] }

pub data ScreenIndexes { name: store.Index<Text>, message: store.Index<Text> }

pub ScreenIndexes is store.Indexes<Text, Screen> {
  fn add_keys(edit self, _id: Text, screen: Screen) {
    claim every id: Text {
      @message.has(id) == (old @message.has(id) or screen.message_ids.has(id))
    }

    @name.add_unique(unicode.name_key(screen.name))
    for message_id in screen.message_ids { @message.add(message_id) }
  }
}

// `source` is the original as the translator saw it. The translation counts only while the message
// still reads that way, so a rewrite has nothing to mark, and can't forget to.
pub data Translation { text: Wording, source: Text, author_id: Text, saved_at: Moment }

pub Translation is store.Row {
  version = 2
  fn upgrade(take old: TranslationV1) -> Translation {
    Translation {
      text: upgraded(old.text),
      source: with_lf(old.source),
      author_id: old.author_id,
      saved_at: old.saved_at,
    }
  }
}

pub data TranslationIndexes { message: store.Index<Text> }

pub TranslationIndexes is store.Indexes<(Text, Text), Translation> {
  fn add_keys(edit self, key: (Text, Text), _translation: Translation) { @message.add(key.1) }
}

// Everyone on the team may read all of these rows, so none of them is private.
pub type State {
  // By user id. Show these to others, and not email addresses.
  pub names: store.Table<Text, UserName> = store.Table(),

  // The id of whoever last invited each person, by that person's id. Older releases didn't save it.
  pub inviters: store.Table<Text, Text> = store.Table(),
  pub languages: Languages = Languages("en", "English"),

  // The ids of each language's translators, by its tag.
  pub teams: store.Table<Text, List<Text>> = store.Table(),
  pub messages: store.Table<Text, Message, store.InMemory, MessageIndexes> = store.Table(),
  pub screens: store.Table<Text, Screen, store.InMemory, ScreenIndexes> = store.Table(),

  // By the language's tag and the message's id.
  pub translations: store.Table<(Text, Text), Translation, store.InMemory, TranslationIndexes> =
    store.Table(),
}

pub State is store.Tables

pub fn State.translates(self, user_id: Str, tag: Str) -> Bool {
  // The rules and the mutations both call this, so only this claim would notice a mistake in it.
  claim result == (@teams.row(tag) is some(ids) and any id in ids { id == user_id })

  team = @teams.get(tag) else return false
  team.has(user_id)
}

pub fn State.has_messages(self, ids: [Text]) -> Bool {
  claim result == every id in ids { @messages.row(id) is not none }

  ids.all(id => @messages.has(id))
}

pub spec fn State.shows(self, screen_id: Str, message_id: Str) -> Bool {
  @screens.row(screen_id) is some(screen) and any id in screen.message_ids { id == message_id }
}

// Every message on a screen exists. The previews rest on this, and the last line of `invariants`
// proves that its guards let no other state be saved.
pub spec fn State.is_valid(self) -> Bool {
  every screen_id: Text {
    every id: Text {
      if @shows(screen_id, id) { @messages.row(id) is not none }
    }
  }
}

pub proof fn new_state_is_valid() { claim State {}.is_valid() }

pub const database = saved_state.Database<State>.new()

// Users sign in with an email address that they've shown is theirs. Their session is in a cookie.
pub const store_options: saved_state.Options = saved_state.Options {
  members: members.Options {
    token_transport: :cookie,
    names: :confirmed_emails,
    // So that an admin who leaves can be removed by another. Any admin can then demote or disable
    // the rest, so say that in your README.
    top_role: Role.admin.rank(),
  },
}

pub State is saved_state.Stored {
  keeps_members = true
  keeps_jobs = true
  staff_role = Role.developer.rank()  // The lowest rank for an export that takes `Staff`.

  // This runs after every change, whichever mutation made it. If a rule is broken, nothing is
  // saved.
  fn rules(before: State, after: State, edit tx: saved_state.Tx) {
    State { names, inviters, languages, teams, messages, screens, translations } = after
    is_developer = tx.role >= Role.developer.rank()

    only_own_name = names.all_changes(before.names, (member_id, _, _) => member_id == tx.user_id)
    tx.guard_rule("only a developer can set someone else's name", is_developer or only_own_name)

    is_by_inviter = inviters.all_changes(before.inviters, (_, _, inviter_id) => {
      is_developer and (inviter_id is none or inviter_id == tx.user_id)
    })

    tx.guard_rule("an invitation belongs to the developer who sends it", is_by_inviter)

    is_product_unchanged = languages == before.languages
      and teams.all_changes(before.teams, (_, _, _) => false)
      and messages.all_changes(before.messages, (_, _, _) => false)
      and screens.all_changes(before.screens, (_, _, _) => false)
    kept_product =
      tx.keeps_rule("only a developer can change the product", is_developer or is_product_unchanged)
    proved require kept_product

    is_by_translator = translations.all_changes(before.translations, ((tag, id), _, saved) => {
      is_on_team = after.translates(tx.user_id, tag)
      match saved {
        some(translation) => is_on_team and translation.author_id == tx.user_id
        none => is_on_team or not messages.has(id) or not languages.has(tag)
      }
    })

    kept_authors = tx.keeps_rule("only a language's translators write in it", is_by_translator)
    proved require kept_authors

    is_for_current_wording = translations.all_changes(before.translations, ((_, id), _, saved) => {
      translation = saved else return true
      messages.get(id)?.original == translation.source
    })

    kept_sources =
      tx.keeps_rule("nothing is saved for a rewritten original", is_for_current_wording)
    proved require kept_sources
  }

  // These also run on all the saved rows when a new release starts.
  fn invariants(before: State, after: State, edit checks: saved_state.Checks) {
    State { languages, messages, screens, translations, .. } = after

    lists_real_messages =
      screens.all_new_values(before.screens, it => it.message_ids, ids => after.has_messages(ids))
    checks.guard_rule("a screen's messages exist", lists_real_messages)

    has_no_repeats = screens.all_new_values(
      before.screens,
      it => it.message_ids,
      ids => Set.of(ids).size == ids.size,
    )
    checks.guard_rule("a message is on a screen at most once", has_no_repeats)

    leaves_no_trace = messages.all_changes(before.messages, (id, _, message) => {
      message is not none
        or (screens.count_by(it => it.message, id) == 0
          and translations.count_by(it => it.message, id) == 0)
    })

    checks.guard_rule("nothing refers to a deleted message", leaves_no_trace)

    has_its_subjects = translations.all_changes(before.translations, ((tag, id), _, saved) => {
      saved is none or (languages.has(tag) and messages.has(id))
    })

    checks.guard_rule("a translation's language and message exist", has_its_subjects)

    leaves_no_translations = before.languages.by_tag.all((tag, _) => {
      languages.has(tag) or translations.count_under(tag) == 0
    })

    checks.guard_rule("a removed language has no translations", leaves_no_translations)
    proved require if before.is_valid() and checks.have_passed() { after.is_valid() }
  }
}

// ## As older releases saved them, with line breaks of any kind

type WordingV1 = Text where not it.is_blank() and it.char_count() <= 2_000

data MessageV1 { name: MessageName, original: WordingV1, kind: Kind = :text, note: Note = "" }
data TranslationV1 { text: WordingV1, source: Text, author_id: Text, saved_at: Moment }

pub MessageV1 is store.Row
pub TranslationV1 is store.Row

fn upgraded(old_wording: WordingV1) -> Wording {
  claim never panics

  with_lf(old_wording)
}
