// A meaning's board, which has the words that the linguist groups.
import server/backend { User }
import ../share/moves { Judged, Move }
import ./access
import ./account
import ./sounds { Alphabet }
import ./state { SoundMatches, State }
import ./suggestions
import ./terms

// `judged` is what the page sends back to name this word in a step.
pub data BoardWord { judged: Judged, note: Text, asked_as: Text, language: Text, speaker: Text }

pub data Board { gloss: Text, hint: Text, words: List<BoardWord>, suggestions: List<Move> }

export query of_meaning(user: User, db: State, meaning_id: Text) -> Board {
  claim succeeds
    == (db.meanings.row(meaning_id) is some(it) and terms.is_linguist(db, it.list_id, user.id))

  // The suggestions follow from the words that she's shown, which are just those that she may see.
  claim if succeeds and db.meanings.row(meaning_id) is some(it) {
    suggestions.are_right(
      result.suggestions,
      suggestions.candidates(
        result.words.map(word => word.judged),
        Alphabet(db.sound_matches.row(it.list_id) else SoundMatches {}),
      ),
    )
  }

  claim if succeeds {
    every word in result.words { terms.is_as_judged(db, word.judged) }
  }

  claim if succeeds and db.meanings.row(meaning_id) is some(it) {
    every id: Text {
      (any word in result.words { word.judged.id == id })
        == (db.shared_words.row(id) is some(shared)
          and terms.is_usable(db, it.list_id, meaning_id, shared))
    }
  }

  meaning = access.meaning_to_change(db, user, meaning_id)
  linguist = access.linguist(db, user, meaning.list_id)
  languages = linguist.languages(db)
  var words = linguist.shared_words(db, meaning_id).map(((id, shared)) => BoardWord {
    judged: shared.judged(id),
    note: shared.word.note,
    asked_as: shared.word.asked_as,
    language: languages.get(shared.language_id)?.name
      else panic("a speaker's language is on their list"),
    speaker: account.name_of(db, shared.speaker_id),
  })

  words.sort_by(word => (word.language[..], word.judged.spelling[..]))
  alphabet = Alphabet(access.sound_matches(db, user, meaning.list_id))
  suggested = suggestions.among(suggestions.candidates(words.map(word => word.judged), alphabet))
  Board { gloss: meaning.gloss, hint: meaning.hint, words, suggestions: suggested }
}
