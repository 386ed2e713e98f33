// What a speaker does with their own words. A word is kept in one of two places: among the shared
// words, from which every result is worked out, or in its speaker's notebook.
import calls { Edit, Seen }
import codec
import unicode
import server/backend { After, Tx, User }
import server/private_rows { Private }
import ./access
import ./state { Gloss, Note, Notebook, SharedWord, Spelling, State, Word }
import ./terms

const max_synonyms = 8

pub data WordDetails { spelling: Spelling, note: Note = "" }
pub data OwnWord { key id: Text, details: WordDetails, is_shared: Bool }

// `gloss` is the meaning as the speaker read it, which the linguist may since have reworded.
pub data Question { language_id: Text, meaning_id: Text, gloss: Gloss }

pub fn OwnWord.new(id: Str, word: Word, is_shared: Bool) -> OwnWord {
  OwnWord { id, details: WordDetails { spelling: word.spelling, note: word.note }, is_shared }
}

// The id is random, so that a word that's shared later doesn't show when it was first written down.
export mutation add(
  _user: User,
  question: Question,
  details: WordDetails,
  is_shared: Bool,
) -> After<NewWord, ()> {
  claim if succeeds { result.value.is_shared == is_shared }

  After(NewWord { id: codec.hex(Random.bytes(16)), question, details: tidied(details), is_shared })
}

pub data NewWord { id: Text, question: Question, details: WordDetails, is_shared: Bool }

pub NewWord is backend.Change {
  fn save(self, user: User, edit db: State, edit _tx: Tx) {
    claim if not @is_shared { terms.differs_only_in_notebooks(old db, db) }

    Question { language_id, meaning_id, gloss } = @question
    word = Word { meaning_id, asked_as: gloss, spelling: @details.spelling, note: @details.note }
    access.check_may_answer(db, user, language_id, meaning_id)
    check_synonyms(db, user, language_id, @id, word)
    if @is_shared {
      db.shared_words.insert(@id, SharedWord { language_id, speaker_id: user.id, word })
    } else {
      put_in_notebook(edit db, user, language_id, @id, word)
    }
  }
}

// The linguist judged a word by its spelling, so with a new spelling it waits again.
export mutation update(
  user: User,
  edit db: State,
  language_id: Text,
  word_id: Text,
  seen_as_shared: Seen<Bool>,
  change: Edit<WordDetails>,
) -> WordDetails {
  claim if terms.own_shared_word(old db, language_id, user.id, word_id) is none {
    terms.differs_only_in_notebooks(old db, db)
  }

  (saved, is_shared) = access.own_word(db, user, language_id, word_id)

  // Otherwise a note that was typed for a private word could be saved on a shared one.
  seen_as_shared.check_unchanged(
    is_shared,
    message: "This word has just been shared or withdrawn on another screen.",
  )
  details = tidied(change.over(OwnWord(word_id, saved, is_shared).details))
  word = Word { ..saved, spelling: details.spelling, note: details.note }
  check_synonyms(db, user, language_id, word_id, word)
  if access.own_shared_word(db, user, language_id, word_id) is some(shared) {
    _ = access.meaning_to_answer(db, user, language_id, word.meaning_id)
    edited = if word.spelling == shared.word.spelling {
      SharedWord { ..shared, word }
    } else {
      SharedWord { ..shared, word, group: none, is_borrowed: false }
    }

    db.shared_words.put(word_id, edited)
  } else {
    put_in_notebook(edit db, user, language_id, word_id, word)
  }

  details
}

// The speaker agrees to share the word that they saw, and not whatever it has become since.
export mutation share(user: User, edit db: State, language_id: Text, seen: Seen<OwnWord>) {
  claim db.shared_words.differs_only_at((old db).shared_words, seen.value.id)
  claim if succeeds and not (old db).shared_words.has(seen.value.id) {
    terms.own_shared_word(db, language_id, user.id, seen.value.id) is some(it)
      and it.spelling == seen.value.details.spelling
      and it.note == seen.value.details.note
  }

  id = seen.value.id
  (word, is_shared) = access.own_word(db, user, language_id, id)
  if is_shared { return }
  seen.check_unchanged(OwnWord(id, word, is_shared))
  access.check_may_answer(db, user, language_id, word.meaning_id)
  remove_from_notebook(edit db, user, language_id, id)
  db.shared_words.insert(id, SharedWord { language_id, speaker_id: user.id, word })
}

// This takes just an id, so that a screen that's out of date never stands in the way.
export mutation withdraw(user: User, edit db: State, language_id: Text, word_id: Text) {
  claim if terms.own_shared_word(old db, language_id, user.id, word_id) is some(word) {
    succeeds and is_withdrawn(db, language_id, user.id, word_id, word)
  }

  claim db.shared_words.differs_only_at((old db).shared_words, word_id)
  claim only_withdraws(old db, db, language_id, user.id)

  _ = access.own_word(db, user, language_id, word_id)
  shared = access.own_shared_word(db, user, language_id, word_id) else return
  db.shared_words.remove(word_id)
  put_in_notebook(edit db, user, language_id, word_id, shared.word)
}

export mutation withdraw_all(user: User, edit db: State, language_id: Text) {
  claim succeeds == old db.speakers.has((language_id, user.id))
  claim every id: Text {
    if succeeds and terms.own_shared_word(old db, language_id, user.id, id) is some(word) {
      is_withdrawn(db, language_id, user.id, id, word)
    }
  }

  claim only_withdraws(old db, db, language_id, user.id)

  // A notebook is copied whole, so opening it for each word would take too long.
  claim access.notebook.calls.size <= 1

  _ = access.own_language(db, user, language_id)
  var notebook = access.notebook(db, user, language_id)
  withdrawn = access.own_shared_words(db, user, language_id)
  for id, shared in withdrawn {
    invariant every other: Text {
      if terms.own_shared_word(old db, language_id, user.id, other) is some(word)
          and not _rest.has(other) {
        not db.shared_words.has(other) and notebook.words.get(other) == word
      } else {
        db.shared_words.row(other) == (old db).shared_words.row(other)
          and notebook.words.get(other)
            == terms.own_unshared_word(old db, language_id, user.id, other)
      }
    }

    db.shared_words.remove(id)
    notebook.words[id] = shared.word
  }

  save_notebook(edit db, user, language_id, notebook)
}

// It's no longer among the shared words, and its speaker still has it.
spec fn is_withdrawn(db: State, language_id: Str, user_id: Str, id: Str, word: Word) -> Bool {
  not db.shared_words.has(id) and terms.own_unshared_word(db, language_id, user_id, id) == word
}

// Nothing is shared, only this speaker's words in this language leave the shared ones, and none of
// their unshared words is lost.
spec fn only_withdraws(before: State, after: State, language_id: Str, user_id: Str) -> Bool {
  every id: Text {
    if terms.own_shared_word(before, language_id, user_id, id) is none {
      after.shared_words.row(id) == before.shared_words.row(id)
        and terms.own_unshared_word(after, language_id, user_id, id)
          == terms.own_unshared_word(before, language_id, user_id, id)
    }
  }
}

export mutation delete(user: User, edit db: State, language_id: Text, seen: Seen<OwnWord>) {
  claim if succeeds {
    terms.own_shared_word(db, language_id, user.id, seen.value.id) is none
  }

  claim if terms.own_shared_word(old db, language_id, user.id, seen.value.id) is none {
    terms.differs_only_in_notebooks(old db, db)
  }

  id = seen.value.id
  (word, is_shared) = access.own_word(db, user, language_id, id)
  seen.check_unchanged(OwnWord(id, word, is_shared))
  if is_shared {
    db.shared_words.remove(id)
  } else {
    remove_from_notebook(edit db, user, language_id, id)
  }
}

fn put_in_notebook(edit db: State, user: User, language_id: Str, id: Str, word: Word) {
  var notebook = access.notebook(db, user, language_id)
  notebook.words[id] = word
  save_notebook(edit db, user, language_id, notebook)
}

fn remove_from_notebook(edit db: State, user: User, language_id: Str, id: Str) {
  var notebook = access.notebook(db, user, language_id)
  _ = notebook.words.swap_remove(id)
  save_notebook(edit db, user, language_id, notebook)
}

fn save_notebook(edit db: State, user: User, language_id: Str, take notebook: Notebook) {
  db.notebooks.put((language_id, user.id), Private(user.id, notebook))
}

// This looks only at the user's own words, so a refusal says nothing about anyone else's.
fn check_synonyms(db: State, user: User, language_id: Str, id: Str, word: Word) {
  others = access.own_words_for(db, user, language_id, word.meaning_id).filter(it => it.id != id)
  if others.any(other => other.word.spelling == word.spelling) {
    fail calls.invalid("You've already given that word for this meaning.", field: "spelling")
  }

  if others.size >= max_synonyms {
    fail calls.invalid(
      "You can give up to {max_synonyms} words for one meaning.",
      field: "spelling",
    )
  }
}

// Keyboards differ in whether ā is one character or two.
fn tidied(details: WordDetails) -> WordDetails {
  spelling = Spelling.of(unicode.nfc(unicode.trim(details.spelling)))
    else fail calls.invalid("Enter a word of up to 80 characters.", field: "spelling")
  WordDetails { ..details, spelling }
}
