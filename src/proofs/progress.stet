// Why a speaker's two counts add up.
part of progress

proof fn shared_and_left_add_up(db: State, list_id: Str, language_id: Str, speaker_id: Str) {
  claim terms.meanings_left(db, list_id, language_id, speaker_id).size
      + terms.meanings_shared(db, list_id, language_id, speaker_id)
    == terms.asked_meanings(db, list_id).size
}
