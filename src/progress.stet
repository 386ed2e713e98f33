// How far each speaker has got. Only shared words count, since nobody else may be able to tell that
// an unshared one exists.
part proofs/progress

import server/backend { User }
import ./access { Member }
import ./evidence
import ./state { State }
import ./terms

pub data AskedMeaning { key id: Text, gloss: Text }
pub data SpeakerProgress { answered: Int, asked: Int }

// A current speaker has progress whenever the list asks for a meaning, and nobody else has any.
pub spec fn is_right(
  shown: SpeakerProgress?,
  db: State,
  list_id: Str,
  language_id: Str,
  speaker_id: Str,
) -> Bool {
  asked = terms.asked_meanings(db, list_id).size
  is_due = asked > 0 and db.speakers.row((language_id, speaker_id))?.is_removed == false
  counts = shown else return not is_due
  is_due
    and counts.asked == asked
    and counts.answered == terms.meanings_shared(db, list_id, language_id, speaker_id)
}

// In the list's order.
pub fn asked_meanings(db: State, member: Member) -> List<AskedMeaning> {
  claim is_permutation(result.map(it => it.id), terms.asked_meanings(db, member.list_id))
  claim every it in result { db.meanings.row(it.id)?.gloss == it.gloss }

  var meanings = member.meanings(db)
  meanings.retain((_, meaning) => not meaning.is_set_aside)
  asked = meanings.map((id, meaning) => AskedMeaning { id, gloss: meaning.gloss })
  prove every id: Text {
    (any it in asked { it.id == id }) == terms.is_asked(db, member.list_id, id)
  }

  proof evidence.same_ids_are_permutation(
    asked.map(it => it.id),
    terms.asked_meanings(db, member.list_id),
  )
  asked
}

pub fn of_speaker(
  db: State,
  user: User,
  language_id: Str,
  speaker_id: Str,
  asked: [AskedMeaning],
) -> SpeakerProgress? {
  claim if succeeds
      and db.languages.row(language_id) is some(it)
      and is_permutation(asked.map(meaning => meaning.id), terms.asked_meanings(db, it.list_id)) {
    is_right(result, db, it.list_id, language_id, speaker_id)
  }

  if asked.is_empty() { return none }
  shared = try access.meanings_shared_by(db, user, language_id, speaker_id)
  answered = asked.count(meaning => shared.has(meaning.id))
  prove answered
    == asked.map(it => it.id).count(id => terms.has_shared_word(db, language_id, speaker_id, id))
  SpeakerProgress { answered, asked: asked.size }
}

// In the list's order. A removed speaker has none.
export query still_to_answer(
  user: User,
  db: State,
  language_id: Text,
  speaker_id: Text,
) -> List<AskedMeaning> {
  claim succeeds
    == (db.languages.row(language_id) is some(it) and terms.is_linguist(db, it.list_id, user.id))
  claim if succeeds and db.languages.row(language_id) is some(language) {
    if db.speakers.row((language_id, speaker_id))?.is_removed == false {
      are_left(result, db, language.list_id, language_id, speaker_id)
    } else {
      result.is_empty()
    }
  }

  list_id = access.language_to_change(db, user, language_id).list_id
  shared = access.meanings_shared_by(db, user, language_id, speaker_id) else return []
  asked = asked_meanings(db, access.linguist(db, user, list_id))
  left = asked.filter(it => not shared.has(it.id))
  prove left.map(it => it.id) == asked
    .map(it => it.id)
    .filter(id => not terms.has_shared_word(db, language_id, speaker_id, id))
  prove is_permutation(
    left.map(it => it.id),
    terms.meanings_left(db, list_id, language_id, speaker_id),
  )
  proof shared_and_left_add_up(db, list_id, language_id, speaker_id)
  left
}

// These are the meanings that are asked and that the speaker has shared no word for, each once.
// With those that are answered, they add up to the meanings that are asked.
spec fn are_left(
  shown: [AskedMeaning],
  db: State,
  list_id: Str,
  language_id: Str,
  speaker_id: Str,
) -> Bool {
  answered = terms.meanings_shared(db, list_id, language_id, speaker_id)
  is_permutation(shown.map(it => it.id), terms.meanings_left(db, list_id, language_id, speaker_id))
    and (every it in shown { db.meanings.row(it.id)?.gloss == it.gloss })
    and answered + shown.size == terms.asked_meanings(db, list_id).size
}
