// Who may see and do what. Queries and mutations get their rows from these functions, and don't
// test the user themselves.
import calls
import server/backend { User }
import server/private_rows
import ./state {
  Language, max_lists, Meaning, Notebook, SharedWord, SoundMatches, Speaker, State, Word, WordList,
}
import ./terms

// ## Lists

// Someone who takes part in a list, and so may read it. Only this module can make one.
pub check Member {
  pub readonly list_id: Text,
  pub readonly list: WordList,
  pub readonly is_linguist: Bool,
}

// A stranger can't tell a list that isn't theirs from one that doesn't exist.
fn no_such_thing() -> calls.CallError {
  calls.not_found("That isn't part of any word list that you're on.")
}

pub fn member(db: State, user: User, list_id: Str) -> Member {
  claim succeeds == terms.takes_part(db, list_id, user.id)
  claim if succeeds {
    result.list_id == list_id and result.is_linguist == terms.is_linguist(db, list_id, user.id)
  }

  list = db.lists.get(list_id) else fail no_such_thing()
  is_linguist = list.linguist_id == user.id
  is_speaker = db.speakers.count_by(it => it.current, (list_id, user.id)) > 0
  if not is_linguist and not is_speaker { fail no_such_thing() }
  Member { list_id, list, is_linguist }
}

pub fn linguist(db: State, user: User, list_id: Str) -> Member {
  claim succeeds == (db.lists.get(list_id)?.linguist_id == user.id)

  found = member(db, user, list_id)
  if not found.is_linguist {
    fail calls.forbidden("Only this list's linguist can do that.")
  }

  found
}

pub fn check_may_start_list(db: State, user: User) {
  if db.lists.count_by(it => it.linguist, user.id) >= max_lists {
    fail calls.invalid("You can start up to {max_lists} word lists.")
  }
}

// Every list that the user takes part in, newest first.
pub fn memberships(db: State, user: User) -> List<Member> {
  started = db.lists.all_with_key(it => it.linguist, user.id).keys()
  joined = db.speakers.all_with_key(it => it.user, user.id).values().filter(it => not it.is_removed)
  ids = Set.of(started + joined.map(speaker => speaker.list_id))
  ids.keys().sorted().reversed().map(id => member(db, user, id))
}

pub fn sound_matches(db: State, user: User, list_id: Str) -> SoundMatches {
  _ = linguist(db, user, list_id)
  db.sound_matches.get(list_id) else SoundMatches {}
}

// ## Meanings

// By id, in the order that they were added, including those that are set aside.
pub fn Member.meanings(self, db: State) -> Map<Text, Meaning> {
  claim every id, meaning in result { db.meanings.row(id) == meaning }
  claim every id: Text { result.has(id) == (db.meanings.row(id)?.list_id == @list_id) }

  db.meanings.all_with_key(it => it.list, @list_id).to_map()
}

pub fn meaning_to_change(db: State, user: User, id: Str) -> Meaning {
  meaning = db.meanings.get(id) else fail no_such_thing()
  _ = linguist(db, user, meaning.list_id)
  meaning
}

// ## Languages and speakers

// By id, in the order that they were added.
pub fn Member.languages(self, db: State) -> Map<Text, Language> {
  claim every id, language in result { db.languages.row(id) == language }
  claim every id: Text {
    result.has(id) == (db.languages.row(id)?.list_id == @list_id)
  }

  db.languages.all_with_key(it => it.list, @list_id).to_map()
}

pub fn language_to_change(db: State, user: User, id: Str) -> Language {
  language = db.languages.get(id) else fail no_such_thing()
  _ = linguist(db, user, language.list_id)
  language
}

// Who has joined a language, by user id. Only the linguist may know.
pub fn speakers(db: State, user: User, language_id: Str) -> Map<Text, Speaker> {
  claim every id: Text {
    if succeeds and db.speakers.has((language_id, id)) { result.has(id) }
  }

  _ = language_to_change(db, user, language_id)
  Map.of(db.speakers.all().under(language_id).to_list(), ((key, speaker)) => (key.1, speaker))
}

// The ids of the meanings that someone has shared a word for in a language, or none unless they're
// a current speaker of it. Only the linguist may know.
pub fn meanings_shared_by(db: State, user: User, language_id: Str, speaker_id: Str) -> Set<Text>? {
  claim succeeds
    == (db.languages.row(language_id) is some(it) and terms.is_linguist(db, it.list_id, user.id))
  claim if succeeds {
    (result is not none) == (db.speakers.row((language_id, speaker_id))?.is_removed == false)
  }

  claim if succeeds and result is some(ids) {
    every id: Text {
      ids.has(id) == terms.has_shared_word(db, language_id, speaker_id, id)
    }
  }

  _ = language_to_change(db, user, language_id)
  if db.speakers.get((language_id, speaker_id))?.is_removed != false { return none }
  words = db.shared_words.all_with_key(it => it.speaker, (language_id, speaker_id)).to_list()
  Set.of(words.map(((_, shared)) => shared.word.meaning_id))
}

// Returns the id of the language that a code is for, that language, and its list.
pub fn invitation(db: State, code: Str) -> (Text, Language, WordList) {
  (id, language) = db.languages.find(it => it.invitation, code)
    else fail calls.not_found("This link doesn't work any more. Ask the linguist for a new one.")
  list = db.lists.get(language.list_id) else panic("a list is never deleted")
  (id, language, list)
}

// ## A speaker's own words
// They stay the speaker's even after the speaker is removed.

// The languages that the user has joined, on any list, with their ids.
pub fn own_languages(db: State, user: User) -> List<(Text, Language, Speaker)> {
  db.speakers.all_with_key(it => it.user, user.id).keys().map(((id, _)) => {
    (language, speaker) = own_language(db, user, id)
    (id, language, speaker)
  })
}

pub fn own_language(db: State, user: User, language_id: Str) -> (Language, Speaker) {
  speaker = db.speakers.get((language_id, user.id))
    else fail calls.not_found("You haven't joined that language as a speaker.")
  language = db.languages.get(language_id) else panic("a joined language is never deleted")
  (language, speaker)
}

// Only a current speaker may give a word, share it, or edit it while it's shared.
pub fn meaning_to_answer(db: State, user: User, language_id: Str, meaning_id: Str) -> Meaning {
  (language, speaker) = own_language(db, user, language_id)
  if speaker.is_removed {
    fail calls.forbidden(
      "You've been removed from this language, so you can't add or share words, or edit a shared one."
    )
  }

  meaning = db.meanings.get(meaning_id) else fail no_such_thing()
  if meaning.list_id != language.list_id { fail no_such_thing() }
  meaning
}

pub fn check_may_answer(db: State, user: User, language_id: Str, meaning_id: Str) {
  if meaning_to_answer(db, user, language_id, meaning_id).is_set_aside {
    fail calls.invalid("The linguist has set that meaning aside.")
  }
}

// This is the only way to look at an unshared word.
pub fn notebook(db: State, user: User, language_id: Str) -> Notebook {
  claim result.words.size == 0 or db.notebooks.get((language_id, user.id))?.owner == user.id

  stored = db.notebooks.get((language_id, user.id)) else return Notebook {}
  stored.read(private_rows.read_as(user.id)) else panic("a notebook is its speaker's")
}

pub fn own_shared_word(db: State, user: User, language_id: Str, id: Str) -> SharedWord? {
  shared = try db.shared_words.get(id)
  if shared.speaker_id == user.id and shared.language_id == language_id { shared } else { none }
}

pub fn own_shared_words(db: State, user: User, language_id: Str) -> Map<Text, SharedWord> {
  db.shared_words.all_with_key(it => it.speaker, (language_id, user.id)).to_map()
}

// Returns the word, and whether it's shared.
pub fn own_word(db: State, user: User, language_id: Str, id: Str) -> (Word, Bool) {
  if own_shared_word(db, user, language_id, id) is some(shared) { return (shared.word, true) }
  unshared = notebook(db, user, language_id)
  word = unshared.words.get(id)
    else fail calls.not_found("That isn't one of your words. It may have been deleted.")
  (word, false)
}

pub data GivenWord { id: Text, word: Word, is_shared: Bool }

pub fn own_words(db: State, user: User, language_id: Str) -> List<GivenWord> {
  claim every it in result {
    if it.is_shared {
      terms.own_shared_word(db, language_id, user.id, it.id) == it.word
    } else {
      terms.own_unshared_word(db, language_id, user.id, it.id) == it.word
    }
  }

  claim every meaning_id: Text {
    (any it in result { it.word.meaning_id == meaning_id })
      == terms.has_answered(db, language_id, user.id, meaning_id)
  }

  given_words(own_shared_words(db, user, language_id), notebook(db, user, language_id))
}

// Just those for one meaning, which is far quicker for a speaker who has given many.
pub fn own_words_for(db: State, user: User, language_id: Str, meaning_id: Str) -> List<GivenWord> {
  var shared = db.shared_words.all_with_key(it => it.meaning, meaning_id).to_map()
  shared.retain((_, it) => it.speaker_id == user.id and it.language_id == language_id)
  var unshared = notebook(db, user, language_id)
  unshared.words.retain((_, word) => word.meaning_id == meaning_id)
  given_words(shared, unshared)
}

fn given_words(shared: Map<Text, SharedWord>, unshared: Notebook) -> List<GivenWord> {
  shared.map((id, it) => GivenWord { id, word: it.word, is_shared: true })
    + unshared.words.map((id, word) => GivenWord { id, word, is_shared: false })
}

// ## Shared words

// The words that may be used for a meaning, with their ids. Every result gets its words from here.
pub fn Member.shared_words(self, db: State, meaning_id: Str) -> List<(Text, SharedWord)> {
  claim every found in result { db.shared_words.get(found.0) == found.1 }
  claim every (_, shared) in result { terms.is_usable(db, @list_id, meaning_id, shared) }

  // None is left out, and none comes twice.
  claim every id: Text {
    if db.shared_words.row(id) is some(shared)
        and terms.is_usable(db, @list_id, meaning_id, shared) {
      result.has((id, shared))
    }
  }

  claim result.all_distinct(found => found.0)

  db.shared_words.all_with_key(it => it.meaning, meaning_id).to_list().filter(((_, shared)) => {
    speaker = db.speakers.get((shared.language_id, shared.speaker_id))
      else panic("a speaker's row is never deleted")
    speaker.list_id == @list_id and not speaker.is_removed
  })
}

pub fn word_to_group(db: State, user: User, id: Str) -> SharedWord {
  if db.shared_words.get(id) is some(shared)
      and db.speakers.get((shared.language_id, shared.speaker_id))?.is_removed == false
      and db.meanings.get(shared.word.meaning_id) is some(meaning)
      and db.lists.get(meaning.list_id)?.linguist_id == user.id {
    return shared
  }

  fail calls.not_found("That word isn't yours to group. Its speaker may have just withdrawn it.")
}
