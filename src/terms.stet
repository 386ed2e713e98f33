// The terms of SPEC.md and NOTES.md, defined on the saved rows. Only claims use these, and they
// share no code with what they check.
import server/private_rows
import ../share/moves { Judged }
import ./state { SharedWord, State, Word }

pub spec fn is_current_speaker(db: State, list_id: Str, language_id: Str, user_id: Str) -> Bool {
  db.speakers.row((language_id, user_id)) is some(speaker)
    and speaker.list_id == list_id
    and not speaker.is_removed
}

pub spec fn is_linguist(db: State, list_id: Str, user_id: Str) -> Bool {
  db.lists.row(list_id)?.linguist_id == user_id
}

pub spec fn takes_part(db: State, list_id: Str, user_id: Str) -> Bool {
  is_linguist(db, list_id, user_id)
    or (db.lists.has(list_id)
      and any language_id: Text { is_current_speaker(db, list_id, language_id, user_id) })
}

// A shared word may be used for its own meaning, until its speaker is removed.
pub spec fn is_usable(db: State, list_id: Str, meaning_id: Str, shared: SharedWord) -> Bool {
  shared.word.meaning_id == meaning_id
    and is_current_speaker(db, list_id, shared.language_id, shared.speaker_id)
}

pub spec fn is_asked(db: State, list_id: Str, meaning_id: Str) -> Bool {
  db.meanings.row(meaning_id) is some(meaning)
    and meaning.list_id == list_id
    and not meaning.is_set_aside
}

// The ids of the meanings that a list asks for, each once.
pub spec fn asked_meanings(db: State, list_id: Str) -> List<Text> {
  db.meanings.entries().map(it => it.0).filter(id => is_asked(db, list_id, id))
}

// The ids of a list's languages, each once.
pub spec fn languages(db: State, list_id: Str) -> List<Text> {
  db.languages.entries().map(it => it.0).filter(id => db.languages.row(id)?.list_id == list_id)
}

// The word with this id, if it's shared and may be used for this meaning in this language.
pub spec fn usable_word(
  db: State,
  list_id: Str,
  meaning_id: Str,
  language_id: Str,
  id: Str,
) -> SharedWord? {
  shared = try db.shared_words.row(id)
  if shared.language_id == language_id and is_usable(db, list_id, meaning_id, shared) {
    shared
  } else {
    none
  }
}

// The word is shared, and is spelled and placed as the linguist saw it.
pub spec fn is_as_judged(db: State, word: Judged) -> Bool {
  db.shared_words.row(word.id) is some(it)
    and it.word.spelling == word.spelling
    and it.group == word.group
    and it.is_borrowed == word.is_borrowed
}

// The group by which a word counts in comparisons. A borrowed word never counts.
pub spec fn counted_group(
  db: State,
  list_id: Str,
  meaning_id: Str,
  language_id: Str,
  id: Str,
) -> Int? {
  shared = try usable_word(db, list_id, meaning_id, language_id, id)
  if shared.is_borrowed { none } else { shared.group }
}

pub spec fn has_grouped_word(db: State, list_id: Str, meaning_id: Str, language_id: Str) -> Bool {
  any id: Text {
    counted_group(db, list_id, meaning_id, language_id, id) is not none
  }
}

pub spec fn is_compared(db: State, list_id: Str, meaning_id: Str, first: Str, second: Str) -> Bool {
  has_grouped_word(db, list_id, meaning_id, first)
    and has_grouped_word(db, list_id, meaning_id, second)
}

pub spec fn is_related(db: State, list_id: Str, meaning_id: Str, first: Str, second: Str) -> Bool {
  any a: Text {
    any b: Text {
      counted_group(db, list_id, meaning_id, first, a) is some(group)
        and counted_group(db, list_id, meaning_id, second, b) == group
    }
  }
}

// A pair's score counts meanings, so synonyms can't add to it.
pub spec fn meanings_compared(db: State, list_id: Str, first: Str, second: Str) -> Int {
  asked_meanings(db, list_id).count(id => is_compared(db, list_id, id, first, second))
}

pub spec fn meanings_related(db: State, list_id: Str, first: Str, second: Str) -> Int {
  asked_meanings(db, list_id).count(id => is_related(db, list_id, id, first, second))
}

pub spec fn is_new_partner(
  db: State,
  list_id: Str,
  meaning_id: Str,
  language_id: Str,
  other: Str,
) -> Bool {
  has_grouped_word(db, list_id, meaning_id, other)
    and not is_compared(db, list_id, meaning_id, language_id, other)
}

// How many comparisons a language would gain, if a word for this meaning were shared and grouped.
pub spec fn gain(db: State, list_id: Str, meaning_id: Str, language_id: Str) -> Int {
  languages(db, list_id).count(other => is_new_partner(db, list_id, meaning_id, language_id, other))
}

pub spec fn own_shared_word(db: State, language_id: Str, user_id: Str, id: Str) -> Word? {
  shared = try db.shared_words.row(id)
  if shared.language_id == language_id and shared.speaker_id == user_id {
    shared.word
  } else {
    none
  }
}

pub spec fn own_unshared_word(db: State, language_id: Str, user_id: Str, id: Str) -> Word? {
  stored = try db.notebooks.row((language_id, user_id))
  notebook = try stored.read(private_rows.read_as(user_id))
  notebook.words.get(id)
}

pub spec fn has_answered(db: State, language_id: Str, user_id: Str, meaning_id: Str) -> Bool {
  any id: Text {
    own_shared_word(db, language_id, user_id, id)?.meaning_id == meaning_id
      or own_unshared_word(db, language_id, user_id, id)?.meaning_id == meaning_id
  }
}

pub spec fn unanswered_meanings(
  db: State,
  list_id: Str,
  language_id: Str,
  user_id: Str,
) -> List<Text> {
  asked_meanings(db, list_id).filter(id => not has_answered(db, language_id, user_id, id))
}

pub spec fn has_shared_word(db: State, language_id: Str, user_id: Str, meaning_id: Str) -> Bool {
  any id: Text {
    own_shared_word(db, language_id, user_id, id)?.meaning_id == meaning_id
  }
}

// A speaker's progress counts meanings, so synonyms can't add to it.
pub spec fn meanings_shared(db: State, list_id: Str, language_id: Str, user_id: Str) -> Int {
  asked_meanings(db, list_id).count(id => has_shared_word(db, language_id, user_id, id))
}

pub spec fn meanings_left(db: State, list_id: Str, language_id: Str, user_id: Str) -> List<Text> {
  asked_meanings(db, list_id).filter(id => not has_shared_word(db, language_id, user_id, id))
}

pub spec fn differs_only_in_notebooks(before: State, after: State) -> Bool {
  identical(after, State { ..before, notebooks: after.notebooks })
}
