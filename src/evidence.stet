// Everything that a list's results rest on. No result is saved. Each is worked out afresh from
// this, so there's nowhere for a withdrawn word to linger.
part proofs/evidence

import calls
import ./access { Member }
import ./comparison
import ./comparison { Item, Row }
import ./state { Meaning, SharedWord, State }
import ./terms

pub data NamedLanguage { key id: Text, name: Text, place: Text }

// One meaning. `words` has its shared words with their ids, and `row` has them as they're compared.
pub data Entry { id: Text, meaning: Meaning, words: List<(Text, SharedWord)>, row: Row }

pub fn Entry.waiting_count(self) -> Int { @words.count(((_, shared)) => shared.is_waiting()) }

// The entries leave out the meanings that are set aside.
pub data Evidence { languages: List<NamedLanguage>, entries: List<Entry> }

// These are the list's languages, each once.
pub spec fn are_languages_of(languages: [NamedLanguage], db: State, list_id: Str) -> Bool {
  (every it in languages { db.languages.row(it.id)?.name == it.name })
    and (every id: Text {
      (any it in languages { it.id == id }) == (db.languages.row(id)?.list_id == list_id)
    })
    and languages.all_distinct(it => it.id)
}

// The entry has its saved meaning, and just the words that may be used for that.
pub spec fn Entry.is_as_saved(self, db: State, list_id: Str) -> Bool {
  db.meanings.row(@id) == @meaning
    and (every (id, shared) in @words {
      db.shared_words.row(id) == shared and terms.is_usable(db, list_id, @id, shared)
    })
    and every id: Text {
      if db.shared_words.row(id) is some(shared) and terms.is_usable(db, list_id, @id, shared) {
        @words.has((id, shared))
      }
    }
}

// Its row has an item for each word, with that word's language and group.
pub spec fn Entry.has_row_of_words(self, languages: [NamedLanguage]) -> Bool {
  @row.size == @words.size and every i, item in @row {
    languages.get(item.language)?.id == @words[i].1.language_id and item.group == @words[i].1.group
  }
}

pub spec fn Evidence.is_as_saved(self, db: State, list_id: Str) -> Bool {
  are_languages_of(@languages, db, list_id)
    and is_permutation(@entries.map(it => it.id), terms.asked_meanings(db, list_id))
    and (every entry in @entries { entry.is_as_saved(db, list_id) })
    and every entry in @entries { entry.has_row_of_words(@languages) }
}

// How many comparisons the language at this position would gain by a grouped word here.
pub spec fn Entry.gain(self, language: Int, language_count: Int) -> Int {
  range_list(0, language_count).count(other => comparison.is_new_partner(@row, language, other))
}

pub fn gather(db: State, member: Member) -> Evidence {
  claim result.is_as_saved(db, member.list_id)

  languages =
    member.languages(db).map((id, it) => NamedLanguage { id, name: it.name, place: it.place })
  var positions = Map<Text, Int>()
  for position, language in languages {
    invariant every id, at in positions { languages.get(at)?.id == id }

    positions[language.id] = position
  }

  meanings = member.meanings(db)
  var entries = List<Entry>()
  for id, meaning in meanings {
    invariant entries.all_distinct(it => it.id)
    invariant every other: Text {
      (any entry in entries { entry.id == other })
        == (terms.is_asked(db, member.list_id, other) and not _rest.has(other))
    }

    invariant every entry in entries { entry.has_row_of_words(languages) }

    if meaning.is_set_aside { continue }
    words = member.shared_words(db, id)
    row = words.map(((_, shared)) => Item {
      language: positions.get(shared.language_id)
        else panic("a speaker's language is on their list"),
      group: shared.group,
    })

    entries.push(Entry { id, meaning, words, row })
  }

  proof same_ids_are_permutation(entries.map(it => it.id), terms.asked_meanings(db, member.list_id))
  Evidence { languages, entries }
}

pub fn Evidence.position_of(self, language_id: Str) -> Size {
  @languages.find_where(it => it.id == language_id)
    else fail calls.not_found("That language isn't on this list.")
}
