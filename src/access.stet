// Who may do what. Everyone who is signed in may read the product, and an export that changes it
// takes `Staff`, which refuses anyone but a developer or an admin.
import calls
import ./fallbacks { Language }
import ./state { Message, Screen, State }

// Rank makes no difference here, so a developer too has to be given a language.
pub fn check_translates(db: State, user_id: Str, tag: Str) {
  name = language(db, tag).name
  if not db.translates(user_id, tag) {
    fail calls.forbidden(
      "You don't translate {name}. A developer can add you on the Languages page."
    )
  }
}

pub fn language(db: State, tag: Str) -> Language {
  db.languages.by_tag.get(tag)
    else fail calls.not_found("That language isn't here. It may have been removed.")
}

pub fn message(db: State, id: Str) -> Message {
  db.messages.get(id) else fail calls.not_found("That message has been deleted.")
}

pub fn screen(db: State, id: Str) -> Screen {
  db.screens.get(id) else fail calls.not_found("That screen has been deleted.")
}
