// How saved rows may change. `State.rules` holds every change to these. Each is given the State as
// it was before and after the change, and the user who made it.
import ./state { State }

fn is_linguist(db: State, user_id: Str, list_id: Str) -> Bool {
  db.lists.get(list_id)?.linguist_id == user_id
}

pub fn linguist_owns_list(before: State, after: State, user_id: Str) -> Bool {
  after.lists.all_old_rows(before.lists, list => list.linguist_id == user_id)
    and after.lists.all_new_values(before.lists, list => list.linguist_id, id => id == user_id)
}

pub fn linguist_writes_meanings(before: State, after: State, user_id: Str) -> Bool {
  after.meanings.all_old_rows(before.meanings, it => is_linguist(before, user_id, it.list_id))
    and after.meanings.all_new_values(
      before.meanings,
      it => it.list_id,
      list_id => is_linguist(after, user_id, list_id),
    )
}

pub fn linguist_chooses_languages(before: State, after: State, user_id: Str) -> Bool {
  after.languages.all_old_rows(before.languages, it => is_linguist(before, user_id, it.list_id))
    and after.languages.all_new_values(
      before.languages,
      it => it.list_id,
      list_id => is_linguist(after, user_id, list_id),
    )
}

pub fn linguist_removes_speakers(before: State, after: State, user_id: Str) -> Bool {
  after.speakers.all_changes(before.speakers, ((language_id, speaker_id), old_row, new_row) => {
    language =
      before.languages.get(language_id) else after.languages.get(language_id) else return false
    if old_row is none {
      speaker_id == user_id and new_row?.list_id == language.list_id
    } else {
      is_linguist(before, user_id, language.list_id)
    }
  })
}
