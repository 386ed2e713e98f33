// The linguist's judgments of which words share an ancestor.
import calls
import server/backend { User }
import ./access
import ./account
import ./evidence
import ./state { SharedWord, State }
import ./terms

pub data Progress { key id: Text, gloss: Text, words: Int, ungrouped: Int }

// A word as the linguist saw it when she made a judgment.
pub data Judged { id: Text, spelling: Text, group: Int? }

pub data BoardWord {
  key id: Text,
  spelling: Text,
  note: Text,
  asked_as: Text,
  language: Text,
  speaker: Text,
  group: Int?,
}

pub data Board { gloss: Text, hint: Text, words: List<BoardWord> }

// A group is named by a word that's in it. Its number may be given to another group once its words
// have been withdrawn.
pub type Placement = ungrouped | alone | beside(Judged)

export query progress(user: User, db: State, list_id: Text) -> List<Progress> {
  claim succeeds == terms.is_linguist(db, list_id, user.id)

  evidence.gather(db, access.linguist(db, user, list_id)).entries.map(entry => Progress {
    id: entry.id,
    gloss: entry.meaning.gloss,
    words: entry.row.size,
    ungrouped: entry.row.count(item => item.group is none),
  })
}

export query board(user: User, db: State, meaning_id: Text) -> Board {
  claim succeeds
    == (db.meanings.row(meaning_id) is some(it) and terms.is_linguist(db, it.list_id, user.id))

  meaning = access.meaning_to_change(db, user, meaning_id)
  linguist = access.linguist(db, user, meaning.list_id)
  languages = linguist.languages(db)
  var words = linguist.shared_words(db, meaning_id).map(((id, shared)) => BoardWord {
    id,
    spelling: shared.word.spelling,
    note: shared.word.note,
    asked_as: shared.word.asked_as,
    language: languages.get(shared.language_id)?.name
      else panic("a speaker's language is on their list"),
    speaker: account.name_of(db, shared.speaker_id),
    group: shared.group,
  })

  words.sort_by(word => (word.language[..], word.spelling[..]))
  Board { gloss: meaning.gloss, hint: meaning.hint, words }
}

export mutation place(user: User, edit db: State, word: Judged, placement: Placement) {
  claim if succeeds {
    every id: Text {
      id == word.id or is_left_as_judged(old db, db, meaning_of(old db, word.id), id)
    }
  }

  claim if succeeds {
    is_as_judged(old db, word) and match placement {
      :ungrouped => group_of(db, word.id) is none
      :alone => is_in_new_group(old db, db, word.id)
      :beside(relative) => is_as_judged(old db, relative)
        and relative.group is not none
        and group_of(db, word.id) == relative.group
        and meaning_of(db, word.id) == meaning_of(db, relative.id)
    }
  }

  shared = word_as_judged(db, user, word)
  group = match placement {
    :ungrouped => none
    :alone => some(unused_group(db, shared.word.meaning_id))
    :beside(relative) => some(group_to_join(word_as_judged(db, user, relative), shared))
  }

  ungroup_hidden_words(edit db, shared.word.meaning_id)
  db.shared_words.put(word.id, SharedWord { ..shared, group })
}

// Makes a new group of these words, which saves time when a whole family has the same word.
export mutation gather(user: User, edit db: State, words: List<Judged>) {
  claim if succeeds {
    every word in words {
      is_as_judged(old db, word)
        and is_in_new_group(old db, db, word.id)
        and group_of(db, word.id) == group_of(db, words[0].id)
        and meaning_of(db, word.id) == meaning_of(db, words[0].id)
    }
  }

  claim if succeeds and not words.is_empty() {
    every id: Text {
      words.any(word => word.id == id)
        or is_left_as_judged(old db, db, meaning_of(old db, words[0].id), id)
    }
  }

  chosen = words.map(word => word_as_judged(db, user, word))
  first = chosen.first() else return
  meaning_id = first.word.meaning_id
  if chosen.any(shared => shared.word.meaning_id != meaning_id) { fail different_meanings() }
  group = unused_group(db, meaning_id)
  ungroup_hidden_words(edit db, meaning_id)
  for i, shared in chosen {
    invariant differs_only_in_groups(old db, db, user.id)
    invariant every done in 0..i { group_of(db, words[done].id) == group }
    invariant every id: Text {
      words.any(word => word.id == id) or is_left_as_judged(old db, db, meaning_id, id)
    }

    db.shared_words.put(words[i].id, SharedWord { ..shared, group })
  }
}

spec fn group_of(db: State, id: Str) -> Int? { db.shared_words.row(id)?.group }
spec fn meaning_of(db: State, id: Str) -> Text? { db.shared_words.row(id)?.word.meaning_id }

spec fn is_as_judged(db: State, word: Judged) -> Bool {
  db.shared_words.row(word.id) is some(it)
    and it.word.spelling == word.spelling
    and it.group == word.group
}

// The word is now in a group that no word for its meaning was in.
spec fn is_in_new_group(before: State, after: State, id: Str) -> Bool {
  group_of(after, id) is some(group) and every other: Text {
    if meaning_of(before, other) == meaning_of(before, id) { group_of(before, other) != group }
  }
}

// What a judgment does to a word that it doesn't name. That stays as it was, unless it's for the
// same meaning and the linguist can't see it. Its group would then say what she hasn't judged.
spec fn is_left_as_judged(before: State, after: State, meaning_id: Text?, id: Str) -> Bool {
  if before.shared_words.row(id) is some(was)
      and was.word.meaning_id == meaning_id
      and before.speakers.row((was.language_id, was.speaker_id))?.is_removed == true {
    after.shared_words.row(id) == (SharedWord { ..was, group: none })
  } else {
    after.shared_words.row(id) == before.shared_words.row(id)
  }
}

// Every word is as it was, apart from the groups of those on this linguist's lists.
spec fn differs_only_in_groups(before: State, after: State, linguist_id: Str) -> Bool {
  every id: Text {
    after.shared_words.row(id) == before.shared_words.row(id)
      or (before.shared_words.row(id) is some(was)
        and after.shared_words.row(id) is some(now)
        and now == (SharedWord { ..was, group: now.group })
        and before.meanings.row(was.word.meaning_id) is some(meaning)
        and before.lists.row(meaning.list_id)?.linguist_id == linguist_id)
  }
}

// The linguist can't see a removed speaker's words. Once she regroups their meaning without them,
// they have to be judged again.
fn ungroup_hidden_words(edit db: State, meaning_id: Str) {
  claim every id: Text { is_left_as_judged(old db, db, meaning_id, id) }

  words = db.shared_words.all_with_key(it => it.meaning, meaning_id).to_map()
  for id, shared in words {
    invariant every other: Text {
      if _rest.has(other) {
        db.shared_words.row(other) == (old db).shared_words.row(other)
      } else {
        is_left_as_judged(old db, db, meaning_id, other)
      }
    }

    if db.speakers.get((shared.language_id, shared.speaker_id))?.is_removed == true {
      db.shared_words.put(id, SharedWord { ..shared, group: none })
    }
  }
}

fn word_as_judged(db: State, user: User, judged: Judged) -> SharedWord {
  shared = access.word_to_group(db, user, judged.id)
  if shared.word.spelling != judged.spelling {
    fail calls.invalid("A speaker has just respelled one of those words. Take another look.")
  }

  if shared.group != judged.group {
    fail calls.invalid("One of those words has just been moved. Take another look.")
  }

  shared
}

fn group_to_join(relative: SharedWord, joining: SharedWord) -> Int {
  if relative.word.meaning_id != joining.word.meaning_id { fail different_meanings() }
  relative.group else fail calls.invalid("That word isn't in a group.")
}

fn different_meanings() -> calls.CallError {
  calls.invalid("Only words for the same meaning can be grouped.")
}

fn unused_group(db: State, meaning_id: Str) -> Int {
  claim every id: Text {
    if meaning_of(db, id) == meaning_id { group_of(db, id) != result }
  }

  words = db.shared_words.all_with_key(it => it.meaning, meaning_id).values()
  (words.filter_map(shared => shared.group).max() else 0) + 1
}
