// How far each speaker has got. Only shared words count, since nobody else may be able to tell that
// an unshared one exists.
import server/backend { User }
import ./access { Member }
import ./state { State }

pub data AskedMeaning { key id: Text, gloss: Text }
pub data SpeakerProgress { answered: Int, asked: Int }

// In the list's order.
pub fn asked_meanings(db: State, member: Member) -> List<AskedMeaning> {
  var meanings = member.meanings(db)
  meanings.retain((_, meaning) => not meaning.is_set_aside)
  meanings.map((id, meaning) => AskedMeaning { id, gloss: meaning.gloss })
}

pub fn of_speaker(
  db: State,
  user: User,
  language_id: Str,
  speaker_id: Str,
  asked: [AskedMeaning],
) -> SpeakerProgress? {
  if asked.is_empty() { return none }
  shared = try access.meanings_shared_by(db, user, language_id, speaker_id)
  SpeakerProgress { answered: asked.count(meaning => shared.has(meaning.id)), asked: asked.size }
}

// In the list's order. A removed speaker has none.
export query still_to_answer(
  user: User,
  db: State,
  language_id: Text,
  speaker_id: Text,
) -> List<AskedMeaning> {
  list_id = access.language_to_change(db, user, language_id).list_id
  shared = access.meanings_shared_by(db, user, language_id, speaker_id) else return []
  asked_meanings(db, access.linguist(db, user, list_id)).filter(it => not shared.has(it.id))
}
