// Lemmas that carry what comparison.stet proves about rows over to the saved words.
part of evidence

pub proof fn same_ids_are_permutation(a: [Text], b: [Text]) {
  require a.all_distinct(id => id), b.all_distinct(id => id)
  require every id in a { b.has(id) }
  require every id in b { a.has(id) }
  claim is_permutation(a, b)
}

proof fn row_has_saved_words(
  entry: Entry,
  languages: [NamedLanguage],
  db: State,
  list_id: Str,
  at: Int,
) {
  require entry.is_as_saved(db, list_id), entry.has_row_of_words(languages)
  require languages.all_distinct(it => it.id), 0 <= at < languages.size

  spec language_id = languages[at].id
  claim every i, item in entry.row {
    if item.language == at {
      terms.usable_word(db, list_id, entry.id, language_id, entry.words[i].0)?.group == item.group
    }
  }

  claim every id: Text {
    if terms.usable_word(db, list_id, entry.id, language_id, id) is some(shared) {
      any item in entry.row { item.language == at and item.group == shared.group }
    }
  }

  claim comparison.has_grouped_word(entry.row, at)
    == terms.has_grouped_word(db, list_id, entry.id, language_id)
}

pub spec fn Entry.compares_as_saved(
  self,
  languages: [NamedLanguage],
  db: State,
  list_id: Str,
  i: Int,
  j: Int,
) -> Bool {
  (some(first), some(second)) = (languages.get(i), languages.get(j)) else return false
  comparison.is_compared(@row, i, j) == terms.is_compared(db, list_id, @id, first.id, second.id)
    and comparison.is_related(@row, i, j) == terms.is_related(db, list_id, @id, first.id, second.id)
}

proof fn entry_compares_as_saved(
  entry: Entry,
  languages: [NamedLanguage],
  db: State,
  list_id: Str,
  i: Int,
  j: Int,
) {
  require entry.is_as_saved(db, list_id), entry.has_row_of_words(languages)
  require languages.all_distinct(it => it.id), 0 <= i < languages.size, 0 <= j < languages.size
  claim entry.compares_as_saved(languages, db, list_id, i, j)

  row_has_saved_words(entry, languages, db, list_id, i)
  row_has_saved_words(entry, languages, db, list_id, j)
}

pub proof fn pair_compares_as_saved(found: Evidence, db: State, list_id: Str, i: Int, j: Int) {
  require found.is_as_saved(db, list_id)
  require 0 <= i < found.languages.size, 0 <= j < found.languages.size

  spec first = found.languages[i].id
  spec second = found.languages[j].id
  spec rows = found.entries.map(entry => entry.row)
  claim every entry in found.entries { entry.compares_as_saved(found.languages, db, list_id, i, j) }
  claim rows.count(row => comparison.is_compared(row, i, j))
    == terms.meanings_compared(db, list_id, first, second)
  claim rows.count(row => comparison.is_related(row, i, j))
    == terms.meanings_related(db, list_id, first, second)

  prove every entry in found.entries {
    entry.compares_as_saved(found.languages, db, list_id, i, j)
  } by {
    entry_compares_as_saved(entry, found.languages, db, list_id, i, j)
  }

  spec ids = found.entries.map(it => it.id)
  prove rows.count(row => comparison.is_compared(row, i, j))
    == ids.count(id => terms.is_compared(db, list_id, id, first, second))
  prove rows.count(row => comparison.is_related(row, i, j))
    == ids.count(id => terms.is_related(db, list_id, id, first, second))
}

proof fn entry_gains_as_saved(
  entry: Entry,
  languages: [NamedLanguage],
  db: State,
  list_id: Str,
  at: Int,
) {
  require entry.is_as_saved(db, list_id), entry.has_row_of_words(languages)
  require are_languages_of(languages, db, list_id), 0 <= at < languages.size

  spec language_id = languages[at].id
  claim entry.gain(at, languages.size) == terms.gain(db, list_id, entry.id, language_id)

  prove every other in 0..languages.size {
    comparison.has_grouped_word(entry.row, other)
      == terms.has_grouped_word(db, list_id, entry.id, languages[other].id)
  } by {
    row_has_saved_words(entry, languages, db, list_id, other)
  }

  spec ids = languages.map(it => it.id)
  same_ids_are_permutation(ids, terms.languages(db, list_id))
  prove entry.gain(at, languages.size)
    == ids.count(other => terms.is_new_partner(db, list_id, entry.id, language_id, other))
}

pub proof fn gains_are_as_saved(found: Evidence, db: State, list_id: Str, at: Int) {
  require found.is_as_saved(db, list_id), 0 <= at < found.languages.size
  claim every entry in found.entries {
    entry.gain(at, found.languages.size)
      == terms.gain(db, list_id, entry.id, found.languages[at].id)
  }

  prove every entry in found.entries {
    entry.gain(at, found.languages.size)
      == terms.gain(db, list_id, entry.id, found.languages[at].id)
  } by {
    entry_gains_as_saved(entry, found.languages, db, list_id, at)
  }
}
