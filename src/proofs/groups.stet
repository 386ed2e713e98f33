// The terms that a step's claims use.
part of groups

// ## What a step does

// Its words were as the linguist saw them, and are now together, just where she put them.
spec fn is_made(move: Move, before: State, after: State) -> Bool {
  every word in move.words {
    is_as_judged(before, word)
      and group_of(after, word.id) == group_of(after, move.words[0].id)
      and after.shared_words.row(word.id)?.is_borrowed == (move.placement is :borrowed)
      and match move.placement {
        :ungrouped | :borrowed => group_of(after, word.id) is none
        :new_group => is_in_new_group(before, after, word.id)
        :beside(relative) => is_as_judged(before, relative)
          and relative.group is not none
          and group_of(after, word.id) == relative.group
          and meaning_of(after, word.id) == meaning_of(after, relative.id)
      }
  }
}

spec fn is_moved(moves: [Move], id: Str) -> Bool {
  any move in moves {
    any word in move.words { word.id == id }
  }
}

spec fn group_of(db: State, id: Str) -> Int? { db.shared_words.row(id)?.group }
spec fn meaning_of(db: State, id: Str) -> Text? { db.shared_words.row(id)?.word.meaning_id }

// The word is now in a group that no word for its meaning was in.
spec fn is_in_new_group(before: State, after: State, id: Str) -> Bool {
  group_of(after, id) is some(group) and every other: Text {
    if meaning_of(before, other) == meaning_of(before, id) { group_of(before, other) != group }
  }
}

// What a judgment does to a word that it doesn't name. That stays as it was, unless it's for the
// same meaning and the linguist can't see it. Its group would then say what she hasn't judged.
spec fn is_left_as_judged(before: State, after: State, meaning_id: Text?, id: Str) -> Bool {
  if before.shared_words.row(id) is some(was)
      and was.word.meaning_id == meaning_id
      and before.speakers.row((was.language_id, was.speaker_id))?.is_removed == true {
    after.shared_words.row(id) == (SharedWord { ..was, group: none })
  } else {
    after.shared_words.row(id) == before.shared_words.row(id)
  }
}

// Every word is as it was, apart from the groups and marks of those on this linguist's lists.
spec fn differs_only_in_groups(before: State, after: State, linguist_id: Str) -> Bool {
  every id: Text {
    after.shared_words.row(id) == before.shared_words.row(id)
      or (before.shared_words.row(id) is some(was)
        and after.shared_words.row(id) is some(now)
        and now == (SharedWord { ..was, group: now.group, is_borrowed: now.is_borrowed })
        and before.meanings.row(was.word.meaning_id) is some(meaning)
        and before.lists.row(meaning.list_id)?.linguist_id == linguist_id)
  }
}

// ## What it has worked out before it saves anything

// These are all the shared words for this meaning, as they're saved.
spec fn are_words_for(words: Map<Text, SharedWord>, db: State, meaning_id: Str) -> Bool {
  every id: Text {
    words.get(id) == if meaning_of(db, id) == meaning_id { db.shared_words.row(id) } else { none }
  }
}

// No word for this meaning is in this group, or in a later one.
spec fn are_unused_from(db: State, meaning_id: Str, first: Int) -> Bool {
  every id: Text {
    if meaning_of(db, id) == meaning_id and group_of(db, id) is some(group) { group < first }
  }
}

// These are the groups for the first of the moves, and each that's new is for just one.
spec fn are_destinations(groups: [Int?], db: State, meaning_id: Str, moves: [Move]) -> Bool {
  every i, group in groups {
    match moves[i].placement {
      :ungrouped | :borrowed => group is none
      :new_group => group is some(number)
        and are_unused_from(db, meaning_id, number)
        and every j, other in groups { i == j or other != group }
      :beside(relative) => is_as_judged(db, relative)
        and meaning_of(db, relative.id) == meaning_id
        and group is not none
        and group == relative.group
    }
  }
}

spec fn is_placed(
  placed: Map<Text, SharedWord>,
  db: State,
  word: Judged,
  group: Int?,
  placement: Placement,
) -> Bool {
  is_as_judged(db, word)
    and placed.get(word.id) is some(it)
    and it.group == group
    and it.is_borrowed == (placement is :borrowed)
}

// Each is a word that the step names, on this linguist's board, and differs only in where it is.
spec fn are_moved_words(
  placed: Map<Text, SharedWord>,
  db: State,
  linguist_id: Str,
  meaning_id: Str,
  moves: [Move],
) -> Bool {
  every id, now in placed {
    is_moved(moves, id)
      and db.shared_words.row(id) is some(was)
      and now == (SharedWord { ..was, group: now.group, is_borrowed: now.is_borrowed })
      and was.word.meaning_id == meaning_id
      and db.meanings.row(meaning_id) is some(meaning)
      and terms.is_linguist(db, meaning.list_id, linguist_id)
  }
}

// If the step leaves this word in a group, she saw it, and saw it there if the group loses a word.
spec fn is_seen_if_left(db: State, placed: Map<Text, SharedWord>, sight: Sight, id: Str) -> Bool {
  if not placed.has(id)
      and db.shared_words.row(id) is some(shared)
      and shared.group is some(group)
      and not is_hidden(db, shared) {
    sight.get(id) is some(seen_in)
      and (seen_in == group
        or every other, now in placed { group_of(db, other) != group or now.group == group })
  } else {
    true
  }
}
