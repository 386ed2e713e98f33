// How saved rows may change. `State.rules` holds every change to these. Each is given the State as
// it was before and after the change, and the user who made it.
import ./state { max_lists, SharedWord, State }

fn is_linguist(db: State, user_id: Str, list_id: Str) -> Bool {
  db.lists.get(list_id)?.linguist_id == user_id
}

fn is_linguist_of_meaning(db: State, user_id: Str, meaning_id: Str) -> Bool {
  db.meanings.get(meaning_id) is some(meaning) and is_linguist(db, user_id, meaning.list_id)
}

pub fn linguist_owns_list(before: State, after: State, user_id: Str) -> Bool {
  after.lists.all_old_rows(before.lists, list => list.linguist_id == user_id)
    and after.lists.all_new_values(before.lists, list => list.linguist_id, id => id == user_id)
}

// Someone who had more before there was a limit can still change those.
pub fn lists_stay_within_limit(before: State, after: State) -> Bool {
  after.lists.all_new_values(
    before.lists,
    list => list.linguist_id,
    id => after.lists.count_by(it => it.linguist, id) <= max_lists,
  )
}

pub fn linguist_writes_meanings(before: State, after: State, user_id: Str) -> Bool {
  after.meanings.all_old_rows(before.meanings, it => is_linguist(before, user_id, it.list_id))
    and after.meanings.all_new_values(
      before.meanings,
      it => it.list_id,
      list_id => is_linguist(after, user_id, list_id),
    )
}

pub fn linguist_writes_matches(before: State, after: State, user_id: Str) -> Bool {
  after.sound_matches.all_changes(before.sound_matches, (list_id, _, _) => {
    is_linguist(after, user_id, list_id)
  })
}

pub fn linguist_chooses_languages(before: State, after: State, user_id: Str) -> Bool {
  after.languages.all_old_rows(before.languages, it => is_linguist(before, user_id, it.list_id))
    and after.languages.all_new_values(
      before.languages,
      it => it.list_id,
      list_id => is_linguist(after, user_id, list_id),
    )
}

pub fn linguist_removes_speakers(before: State, after: State, user_id: Str) -> Bool {
  after.speakers.all_changes(before.speakers, ((language_id, speaker_id), old_row, new_row) => {
    language =
      before.languages.get(language_id) else after.languages.get(language_id) else return false
    if old_row is none {
      speaker_id == user_id and new_row?.list_id == language.list_id
    } else {
      is_linguist(before, user_id, language.list_id)
    }
  })
}

pub fn speaker_owns_notebook(before: State, after: State, user_id: Str) -> Bool {
  after.notebooks.all_changes(before.notebooks, ((_, speaker_id), _, new_row) => {
    speaker_id == user_id and (new_row is none or new_row?.owner == user_id)
  })
}

// A word's group and its mark as borrowed are the linguist's, and the rest of it is its speaker's.
pub fn speaker_owns_shared_words(before: State, after: State, user_id: Str) -> Bool {
  after.shared_words.all_changes(before.shared_words, (_, old_row, new_row) => {
    if old_row is some(was)
        and new_row is some(now)
        and now == (SharedWord { ..was, group: now.group, is_borrowed: now.is_borrowed }) {
      return is_linguist_of_meaning(after, user_id, now.word.meaning_id)
    }

    (old_row is none or old_row?.speaker_id == user_id)
      and (new_row is none or new_row?.speaker_id == user_id)
  })
}

// A new spelling or note is shared too, so this tests an edited word as it does a new one.
pub fn only_current_speakers_share(before: State, after: State) -> Bool {
  after.shared_words.all_new_values(
    before.shared_words,
    it => (it.language_id, it.speaker_id, it.word),
    ((language_id, speaker_id, word)) => {
      after.speakers.get((language_id, speaker_id))?.is_removed == false
        and after.languages.get(language_id) is some(language)
        and after.meanings.get(word.meaning_id)?.list_id == language.list_id
    },
  )
}

pub fn linguist_groups_words(before: State, after: State, user_id: Str) -> Bool {
  after.shared_words.all_new_values(
    before.shared_words,
    it => (it.group, it.is_borrowed, it.word.meaning_id),
    ((group, is_borrowed, meaning_id)) => {
      (group is none and not is_borrowed) or is_linguist_of_meaning(after, user_id, meaning_id)
    },
  )
}

// A withdrawn word also leaves its group, since its row is removed.
pub fn linguist_ungroups_words(before: State, after: State, user_id: Str) -> Bool {
  after.shared_words.all_changes(before.shared_words, (_, old_row, new_row) => {
    (some(was), some(now)) = (old_row, new_row) else return true
    (now.group == was.group and now.is_borrowed == was.is_borrowed)
      or now.word.spelling != was.word.spelling
      or is_linguist_of_meaning(after, user_id, was.word.meaning_id)
  })
}

pub fn respelled_words_are_ungrouped(before: State, after: State) -> Bool {
  after.shared_words.all_changes(before.shared_words, (_, old_row, new_row) => {
    (some(was), some(now)) = (old_row, new_row) else return true
    now.word.spelling == was.word.spelling or (now.group is none and not now.is_borrowed)
  })
}

// The example's words come grouped, but their meanings are new too.
pub fn newly_shared_words_are_ungrouped(before: State, after: State) -> Bool {
  after.shared_words.all_changes(before.shared_words, (_, old_row, new_row) => {
    (none, some(now)) = (old_row, new_row) else return true
    not now.is_borrowed and (now.group is none or not before.meanings.has(now.word.meaning_id))
  })
}

// A rule can't look inside a notebook, so this keeps every row that a word might depend on.
pub fn words_keep_their_places(before: State, after: State) -> Bool {
  keeps_lists = after.lists.all_changes(before.lists, (_, _, new_row) => new_row is not none)
  keeps_meanings = after.meanings.all_changes(before.meanings, (_, old_row, new_row) => {
    old_row is none or new_row?.list_id == old_row?.list_id
  })

  keeps_speakers = after.speakers.all_changes(before.speakers, (_, old_row, new_row) => {
    old_row is none or new_row?.list_id == old_row?.list_id
  })

  keeps_languages = after.languages.all_changes(before.languages, (id, old_row, new_row) => {
    old_row is none or new_row?.list_id == old_row?.list_id or after.speakers.count_under(id) == 0
  })

  keeps_lists and keeps_meanings and keeps_speakers and keeps_languages
}
