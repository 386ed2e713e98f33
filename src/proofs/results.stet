// Why the words on a pair's screen are among the saved ones.
part of results

spec fn shows_one_of(word: ShownWord, entry: Entry, language_id: Str) -> Bool {
  any found in entry.words { found.1.language_id == language_id and word.shows(found.1) }
}

proof fn shown_words_are_usable(
  words: [ShownWord],
  entry: Entry,
  db: State,
  list_id: Str,
  language_id: Str,
) {
  require entry.is_as_saved(db, list_id)
  require every word in words { shows_one_of(word, entry, language_id) }
  claim are_usable(words, db, list_id, entry.id, language_id)
}
