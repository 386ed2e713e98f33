// The list of meanings beside a board, which shows where there's grouping left to do.
import server/backend { User }
import ./access
import ./evidence { Entry }
import ./sounds { Alphabet }
import ./state { State }
import ./suggestions
import ./terms

pub data MeaningToGroup { key id: Text, gloss: Text, words: Int, waiting: Int, suggestions: Int }

export query all(user: User, db: State, list_id: Text) -> List<MeaningToGroup> {
  claim succeeds == terms.is_linguist(db, list_id, user.id)

  alphabet = Alphabet(access.sound_matches(db, user, list_id))
  evidence.gather(db, access.linguist(db, user, list_id)).entries.map(entry => MeaningToGroup {
    id: entry.id,
    gloss: entry.meaning.gloss,
    words: entry.row.size,
    waiting: entry.waiting_count(),
    suggestions: count_suggestions(entry, alphabet),
  })
}

fn count_suggestions(entry: Entry, alphabet: Alphabet) -> Int {
  if entry.waiting_count() == 0 { return 0 }  // This saves reading a finished meaning's spellings.
  words = entry.words.map(((id, shared)) => shared.judged(id))
  suggestions.among(suggestions.candidates(words, alphabet)).size
}
