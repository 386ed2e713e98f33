// Who may see and do what. Queries and mutations get their rows from these functions, and don't
// test the user themselves.
import calls
import server/backend { User }
import ./state { Language, Meaning, Speaker, State, WordList }

// ## Lists

// Someone who takes part in a list, and so may read it. Only this module can make one.
pub check Member {
  pub readonly list_id: Text,
  pub readonly list: WordList,
  pub readonly is_linguist: Bool,
}

// A stranger can't tell a list that isn't theirs from one that doesn't exist.
fn no_such_thing() -> calls.CallError {
  calls.not_found("That isn't part of any word list that you're on.")
}

pub fn member(db: State, user: User, list_id: Str) -> Member {
  list = db.lists.get(list_id) else fail no_such_thing()
  is_linguist = list.linguist_id == user.id
  is_speaker = db.speakers.count_by(it => it.current, (list_id, user.id)) > 0
  if not is_linguist and not is_speaker { fail no_such_thing() }
  Member { list_id, list, is_linguist }
}

pub fn linguist(db: State, user: User, list_id: Str) -> Member {
  claim succeeds == (db.lists.get(list_id)?.linguist_id == user.id)

  found = member(db, user, list_id)
  if not found.is_linguist {
    fail calls.forbidden("Only this list's linguist can do that.")
  }

  found
}

// Every list that the user takes part in, newest first.
pub fn memberships(db: State, user: User) -> List<Member> {
  var ids = db.lists.all_with_key(it => it.linguist, user.id).keys()
  for speaker in db.speakers.all_with_key(it => it.user, user.id).values() {
    if not speaker.is_removed and not ids.has(speaker.list_id) { ids.push(speaker.list_id) }
  }

  ids.sorted().reversed().map(id => member(db, user, id))
}

// ## Meanings

// By id, in the order that they were added, including those that are set aside.
pub fn Member.meanings(self, db: State) -> Map<Text, Meaning> {
  db.meanings.all_with_key(it => it.list, @list_id).to_map()
}

pub fn meaning_to_change(db: State, user: User, id: Str) -> Meaning {
  meaning = db.meanings.get(id) else fail no_such_thing()
  _ = linguist(db, user, meaning.list_id)
  meaning
}

// ## Languages and speakers

// By id, in the order that they were added.
pub fn Member.languages(self, db: State) -> Map<Text, Language> {
  db.languages.all_with_key(it => it.list, @list_id).to_map()
}

pub fn language_to_change(db: State, user: User, id: Str) -> Language {
  language = db.languages.get(id) else fail no_such_thing()
  _ = linguist(db, user, language.list_id)
  language
}

// Who has joined a language, by user id. Only the linguist may know.
pub fn speakers(db: State, user: User, language_id: Str) -> Map<Text, Speaker> {
  _ = language_to_change(db, user, language_id)
  Map.of(db.speakers.all().under(language_id).to_list(), ((key, speaker)) => (key.1, speaker))
}

// Returns the id of the language that a code is for, that language, and its list.
pub fn invitation(db: State, code: Str) -> (Text, Language, WordList) {
  (id, language) = db.languages.find(it => it.invitation, code)
    else fail calls.not_found("This link doesn't work any more. Ask the linguist for a new one.")
  list = db.lists.get(language.list_id) else fail no_such_thing()
  (id, language, list)
}
