// A speaker's form: the words that they've given, and the meanings that are still blank.
import fields
import server/backend { User }
import ./access { GivenWord }
import ./blanks { Blank }
import ./evidence
import ./state { Gloss, Meaning, State }
import ./terms
import ./words { OwnWord }

// `gloss` is how the meaning is worded now, and `is_asked` says whether it takes new words.
pub data Answer { meaning_id: Text, gloss: Gloss, asked_as: Text, is_asked: Bool, word: OwnWord }
pub Answer is fields.Fields

pub data OwnWords { language: Text, is_removed: Bool, answers: List<Answer> }

// The user's words in one language, in the order of the list.
export query own_words(user: User, db: State, language_id: Text) -> OwnWords {
  (language, speaker) = access.own_language(db, user, language_id)
  meanings = if speaker.is_removed {
    Map<Text, Meaning>()
  } else {
    access.member(db, user, language.list_id).meanings(db)
  }

  answers = answers_to(meanings, access.own_words(db, user, language_id))
  OwnWords { language: language.name, is_removed: speaker.is_removed, answers }
}

fn answers_to(meanings: Map<Text, Meaning>, given: [GivenWord]) -> List<Answer> {
  in_order = given.sorted_by(it => (it.word.meaning_id[..], it.word.spelling[..]))
  in_order.map(it => {
    meaning = meanings.get(it.word.meaning_id)
    Answer {
      meaning_id: it.word.meaning_id,
      gloss: meaning?.gloss else it.word.asked_as,
      asked_as: it.word.asked_as,
      is_asked: meaning?.is_set_aside == false,
      word: OwnWord(it.id, it.word, it.is_shared),
    }
  })
}

// A meaning that the user has an unshared word for isn't blank, so they aren't pressed to share it.
export query blanks_left(user: User, db: State, language_id: Text) -> List<Blank> {
  claim if succeeds and not result.is_empty() {
    db.languages.row(language_id) is some(it) and terms.takes_part(db, it.list_id, user.id)
  }

  claim every list_id: Text {
    if db.lists.has(list_id)
        and db.languages.row(language_id)?.list_id == list_id
        and terms.is_current_speaker(db, list_id, language_id, user.id) {
      succeeds and is_form_for(result, db, list_id, language_id, user.id)
    }
  }

  (language, speaker) = access.own_language(db, user, language_id)
  if speaker.is_removed { return [] }
  found = evidence.gather(db, access.member(db, user, language.list_id))
  answered = Set.of(access.own_words(db, user, language_id).map(it => it.word.meaning_id))
  position = found.position_of(language_id)
  proof evidence.gains_are_as_saved(found, db, language.list_id, position)

  // The blanks are the same, whether they're picked from the evidence or from the saved rows.
  prove is_permutation(
    found.entries.map(entry => entry.id).filter(id => not answered.has(id)),
    terms.unanswered_meanings(db, language.list_id, language_id, user.id),
  )
  blanks.for_language(found, position, answered)
}

// The form has each meaning that's asked and that the user hasn't answered, once, with what it
// would add. None comes after one that would add less.
spec fn is_form_for(
  form: [Blank],
  db: State,
  list_id: Str,
  language_id: Str,
  user_id: Str,
) -> Bool {
  unanswered = terms.unanswered_meanings(db, list_id, language_id, user_id)
  is_permutation(form.map(blank => blank.meaning_id), unanswered)
    and (every blank in form {
      db.meanings.row(blank.meaning_id)?.gloss == blank.gloss
        and blank.partners.size == terms.gain(db, list_id, blank.meaning_id, language_id)
    })
    and every i in 1..form.size { form[i - 1].partners.size >= form[i].partners.size }
}
