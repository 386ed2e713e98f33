// A list's languages and their speakers, as its linguist manages them.
import calls { Edit }
import unicode
import server/backend { Tx, User }
import ./access
import ./account
import ./progress { AskedMeaning, SpeakerProgress }
import ./state { Language, LanguageName, Place, Speaker, State }
import ./terms

// Every pair of languages is compared on every meaning whenever the results are shown.
const max_languages = 60

pub data LanguageDetails { name: LanguageName, place: Place = "" }

// There's no progress for a removed speaker, or while the list asks for no meanings.
pub data ListedSpeaker { key id: Text, name: Text, is_removed: Bool, progress: SpeakerProgress? }

pub data ListedLanguage {
  key id: Text,
  details: LanguageDetails,
  invitation: Text,
  speakers: List<ListedSpeaker>,
}

pub fn LanguageDetails.new(language: Language) -> LanguageDetails {
  LanguageDetails { name: language.name, place: language.place }
}

export query all(user: User, db: State, list_id: Text) -> List<ListedLanguage> {
  claim succeeds == terms.is_linguist(db, list_id, user.id)
  claim if succeeds {
    every id: Text {
      (any it in result { it.id == id }) == (db.languages.row(id)?.list_id == list_id)
    }
  }

  claim if succeeds {
    every language in result { are_speakers_of(language.speakers, db, list_id, language.id) }
  }

  linguist = access.linguist(db, user, list_id)
  asked = progress.asked_meanings(db, linguist)
  languages = linguist.languages(db)
  var listed = List<ListedLanguage>()
  for id, language in languages {
    invariant every it in listed { are_speakers_of(it.speakers, db, list_id, it.id) }
    invariant every other: Text {
      (any it in listed { it.id == other })
        == (db.languages.row(other)?.list_id == list_id and not _rest.has(other))
    }

    listed.push(ListedLanguage {
      id,
      details: LanguageDetails(language),
      invitation: language.invitation,
      speakers: listed_speakers(db, user, id, asked),
    })
  }

  listed
}

fn listed_speakers(
  db: State,
  user: User,
  language_id: Str,
  asked: [AskedMeaning],
) -> List<ListedSpeaker> {
  claim if db.languages.row(language_id) is some(language)
      and terms.is_linguist(db, language.list_id, user.id)
      and is_permutation(asked.map(it => it.id), terms.asked_meanings(db, language.list_id)) {
    succeeds and are_speakers_of(result, db, language.list_id, language_id)
  }

  access.speakers(db, user, language_id).map((id, speaker) => ListedSpeaker {
    id,
    name: account.name_of(db, id),
    is_removed: speaker.is_removed,
    progress: progress.of_speaker(db, user, language_id, id, asked),
  })
}

// Nobody who has joined is left out, and each has the right progress.
spec fn are_speakers_of(
  listed: [ListedSpeaker],
  db: State,
  list_id: Str,
  language_id: Str,
) -> Bool {
  (every id: Text {
    if db.speakers.has((language_id, id)) {
      any it in listed { it.id == id }
    }
  })
    and every it in listed {
      progress.is_right(it.progress, db, list_id, language_id, it.id)
    }
}

export mutation add(
  user: User,
  edit db: State,
  edit tx: Tx,
  list_id: Text,
  details: LanguageDetails,
) -> Text {
  if access.linguist(db, user, list_id).languages(db).size >= max_languages {
    fail calls.invalid("A list can have up to {max_languages} languages.")
  }

  id = tx.new_id()
  LanguageDetails { name, place } = details
  check_name_is_free(db, list_id, id, name)
  db.languages.insert(id, Language { list_id, name, place, invitation: tx.new_id() })
  id
}

export mutation update(
  user: User,
  edit db: State,
  id: Text,
  change: Edit<LanguageDetails>,
) -> LanguageDetails {
  saved = access.language_to_change(db, user, id)
  details = change.over(LanguageDetails(saved))
  check_name_is_free(db, saved.list_id, id, details.name)
  db.languages.put(id, Language { ..saved, name: details.name, place: details.place })
  details
}

// This goes by who has joined, and not by their words, so a refusal can't reveal an unshared one.
export mutation delete(user: User, edit db: State, id: Text) {
  if access.speakers(db, user, id).size > 0 {
    fail calls.invalid("Someone has joined this language, so it can't be deleted.")
  }

  db.languages.remove(id)
}

export mutation replace_invitation(user: User, edit db: State, edit tx: Tx, id: Text) {
  saved = access.language_to_change(db, user, id)
  db.languages.put(id, Language { ..saved, invitation: tx.new_id() })
}

// A removed speaker's words stay theirs, and are left out of every result until they're let back
// in.
export mutation set_removed(
  user: User,
  edit db: State,
  edit tx: Tx,
  id: Text,
  speaker_id: Text,
  is_removed: Bool,
) {
  language = access.language_to_change(db, user, id)
  speaker = db.speakers.get((id, speaker_id))
    else fail calls.not_found("That person hasn't joined this language.")
  db.speakers.put((id, speaker_id), Speaker { ..speaker, is_removed })

  // Otherwise they could come back by the same link, with a new account.
  if is_removed and not speaker.is_removed {
    db.languages.put(id, Language { ..language, invitation: tx.new_id() })
  }
}

fn check_name_is_free(db: State, list_id: Str, id: Str, name: Str) {
  (other_id, _) = db.languages.find(it => it.name, (list_id, unicode.name_key(name))) else return
  if other_id != id {
    fail calls.invalid("The list already has that language.", field: "name")
  }
}
