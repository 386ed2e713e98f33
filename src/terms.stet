// The terms of SPEC.md and NOTES.md, defined on the saved rows. Only claims use these, and they
// share no code with what they check.
import ./state { SharedWord, Speaker, State }

pub spec fn is_current_speaker(db: State, list_id: Str, language_id: Str, user_id: Str) -> Bool {
  db.speakers.row((language_id, user_id)) is some(speaker)
    and speaker.list_id == list_id
    and not speaker.is_removed
}

pub spec fn is_linguist(db: State, list_id: Str, user_id: Str) -> Bool {
  db.lists.row(list_id)?.linguist_id == user_id
}

pub spec fn takes_part(db: State, list_id: Str, user_id: Str) -> Bool {
  is_linguist(db, list_id, user_id)
    or (db.lists.has(list_id)
      and any language_id: Text { is_current_speaker(db, list_id, language_id, user_id) })
}

// A shared word may be used for its own meaning, until its speaker is removed.
pub spec fn is_usable(db: State, list_id: Str, meaning_id: Str, shared: SharedWord) -> Bool {
  shared.word.meaning_id == meaning_id
    and is_current_speaker(db, list_id, shared.language_id, shared.speaker_id)
}
