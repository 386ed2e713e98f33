// The comparison, as a list's linguist and its speakers see it. It never says who gave a word.
part proofs/results

import calls
import fields
import server/backend { User }
import ./access
import ./blanks
import ./comparison { Score, Verdict }
import ./evidence { Entry, NamedLanguage }
import ./state { SharedWord, State }
import ./terms

pub data Pair { first: NamedLanguage, second: NamedLanguage, score: Score }

spec fn Pair.is_right(self, db: State, list_id: Str) -> Bool {
  @score.compared == terms.meanings_compared(db, list_id, @first.id, @second.id)
    and @score.related == terms.meanings_related(db, list_id, @first.id, @second.id)
}

// Whether every two languages are among the pairs, as far as this place in their table.
spec fn has_pairs_before(pairs: [Pair], languages: [NamedLanguage], row: Int, column: Int) -> Bool {
  every j in 0..languages.size {
    every i in 0..j {
      if i < row or (i == row and j < column) {
        any it in pairs {
          it.first.id == languages[i].id and it.second.id == languages[j].id
        }
      }
    }
  }
}

pub data Overview {
  languages: List<NamedLanguage>,
  pairs: List<Pair>,
  meanings: Int,
  words: Int,
  waiting: Int,
  borrowed: Int,
}

export query overview(user: User, db: State, list_id: Text) -> Overview {
  claim succeeds == terms.takes_part(db, list_id, user.id)
  claim if succeeds {
    every it in result.pairs { it.is_right(db, list_id) }
  }

  // Every two of the list's languages are a pair.
  claim if succeeds { evidence.are_languages_of(result.languages, db, list_id) }
  claim if succeeds {
    has_pairs_before(result.pairs, result.languages, result.languages.size, 0)
  }

  found = evidence.gather(db, access.member(db, user, list_id))
  rows = found.entries.map(entry => entry.row)
  var pairs = List<Pair>()
  for i, first in found.languages {
    for j, second in found.languages {
      invariant has_pairs_before(pairs, found.languages, i, j)

      if i < j {
        proof evidence.pair_compares_as_saved(found, db, list_id, i, j)
        pairs.push(Pair { first, second, score: comparison.score(rows, i, j) })
      }
    }
  }

  Overview {
    languages: found.languages,
    pairs,
    meanings: rows.size,
    words: rows.sum(row => row.size),
    waiting: found.entries.sum(entry => entry.waiting_count()),
    borrowed: found.entries.sum(entry => entry.words.count(((_, shared)) => shared.is_borrowed)),
  }
}

pub data ShownWord { spelling: Text, note: Text, group: Int?, is_borrowed: Bool }

pub data Line {
  id: Text,
  gloss: Text,
  first: List<ShownWord>,
  second: List<ShownWord>,
  verdict: Verdict,
}

pub Line is fields.Fields

pub data PairDetail { pair: Pair, lines: List<Line> }

// The words behind one pair's score, for each meaning that either language has a word for.
export query pair(
  user: User,
  db: State,
  list_id: Text,
  first_id: Text,
  second_id: Text,
) -> PairDetail {
  claim succeeds
    == (terms.takes_part(db, list_id, user.id)
      and db.languages.row(first_id)?.list_id == list_id
      and db.languages.row(second_id)?.list_id == list_id
      and first_id != second_id)

  claim if succeeds {
    result.pair.first.id == first_id and result.pair.second.id == second_id
  }

  claim if succeeds { result.pair.is_right(db, list_id) }
  claim if succeeds {
    every line in result.lines {
      terms.is_asked(db, list_id, line.id)
        and (line.verdict != :not_compared)
          == terms.is_compared(db, list_id, line.id, first_id, second_id)
        and (line.verdict == :related)
          == terms.is_related(db, list_id, line.id, first_id, second_id)
    }
  }

  claim if succeeds {
    every line in result.lines { line.is_usable(db, list_id, first_id, second_id) }
  }

  found = evidence.gather(db, access.member(db, user, list_id))
  (i, j) = (found.position_of(first_id), found.position_of(second_id))
  if i == j {
    fail calls.not_found("A language isn't compared with itself.")
  }

  proof evidence.pair_compares_as_saved(found, db, list_id, i, j)
  var lines = found.entries.map(entry => Line {
    id: entry.id,
    gloss: entry.meaning.gloss,
    first: words_in(entry, first_id),
    second: words_in(entry, second_id),
    verdict: comparison.verdict(entry.row, i, j),
  })

  prove every k, line in lines { line.is_usable(db, list_id, first_id, second_id) } by {
    shown_words_are_usable(line.first, found.entries[k], db, list_id, first_id)
    shown_words_are_usable(line.second, found.entries[k], db, list_id, second_id)
  }

  lines.retain(line => line.first.size + line.second.size > 0)
  score = comparison.score(found.entries.map(entry => entry.row), i, j)
  PairDetail { pair: Pair { first: found.languages[i], second: found.languages[j], score }, lines }
}

spec fn Line.is_usable(self, db: State, list_id: Str, first_id: Str, second_id: Str) -> Bool {
  are_usable(@first, db, list_id, @id, first_id)
    and are_usable(@second, db, list_id, @id, second_id)
}

// Each of these is a word that a current speaker of this language is sharing for this meaning.
spec fn are_usable(
  words: [ShownWord],
  db: State,
  list_id: Str,
  meaning_id: Str,
  language_id: Str,
) -> Bool {
  every word in words {
    any id: Text {
      terms.usable_word(db, list_id, meaning_id, language_id, id) is some(shared)
        and word.shows(shared)
    }
  }
}

spec fn ShownWord.shows(self, shared: SharedWord) -> Bool {
  @spelling == shared.word.spelling
    and @note == shared.word.note
    and @group == shared.group
    and @is_borrowed == shared.is_borrowed
}

// A word that several speakers have given alike is shown once.
fn words_in(entry: Entry, language_id: Str) -> List<ShownWord> {
  claim every word in result { shows_one_of(word, entry, language_id) }

  var words = List<ShownWord>()
  for (_, shared) in entry.words {
    word = ShownWord {
      spelling: shared.word.spelling,
      note: shared.word.note,
      group: shared.group,
      is_borrowed: shared.is_borrowed,
    }

    if shared.language_id == language_id and not words.has(word) { words.push(word) }
  }

  words.sorted_by(word => word.spelling[..])
}

// A word that's missing, and how many comparisons it would add.
pub data Gap { language: Text, gloss: Text, gain: Int }

const gaps_shown = 6

// Where a new word would add the most, over all the languages. A word that's borrowed, or waiting
// to be grouped, isn't missing.
export query widest_gaps(user: User, db: State, list_id: Text) -> List<Gap> {
  claim succeeds == terms.takes_part(db, list_id, user.id)

  found = evidence.gather(db, access.member(db, user, list_id))
  var gaps = List<Gap>()
  for position, language in found.languages {
    for blank in blanks.for_language(found, position, Set()) {
      if blank.is_given or blank.partners.is_empty() { continue }
      gaps.push(Gap { language: language.name, gloss: blank.gloss, gain: blank.partners.size })
    }
  }

  gaps.sort_by(gap => -gap.gain)
  gaps.truncate(gaps_shown)
  gaps
}
