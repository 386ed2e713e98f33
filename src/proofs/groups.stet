// What a step has worked out before it saves anything.
part of groups

// No word for this meaning is in this group, or in a later one.
spec fn are_unused_from(db: State, meaning_id: Str, first: Int) -> Bool {
  every id: Text {
    if meaning_of(db, id) == meaning_id and group_of(db, id) is some(group) { group < first }
  }
}

// These are the groups for the first of the moves, and each that's new is for just one.
spec fn are_destinations(groups: [Int?], db: State, meaning_id: Str, moves: [Move]) -> Bool {
  every i, group in groups {
    match moves[i].placement {
      :ungrouped | :borrowed => group is none
      :new_group => group is some(number)
        and are_unused_from(db, meaning_id, number)
        and every j, other in groups { i == j or other != group }
      :beside(relative) => is_as_judged(db, relative)
        and meaning_of(db, relative.id) == meaning_id
        and group is not none
        and group == relative.group
    }
  }
}

spec fn is_placed(
  placed: Map<Text, SharedWord>,
  db: State,
  word: Judged,
  group: Int?,
  placement: Placement,
) -> Bool {
  is_as_judged(db, word)
    and placed.get(word.id) is some(it)
    and it.group == group
    and it.is_borrowed == (placement is :borrowed)
}

// Each is a word that the step names, on this linguist's board, and differs only in where it is.
spec fn are_moved_words(
  placed: Map<Text, SharedWord>,
  db: State,
  linguist_id: Str,
  meaning_id: Str,
  moves: [Move],
) -> Bool {
  every id, now in placed {
    is_moved(moves, id)
      and db.shared_words.row(id) is some(was)
      and now == (SharedWord { ..was, group: now.group, is_borrowed: now.is_borrowed })
      and was.word.meaning_id == meaning_id
      and db.meanings.row(meaning_id) is some(meaning)
      and terms.is_linguist(db, meaning.list_id, linguist_id)
  }
}

// If the step leaves this word in a group, she saw it, and saw it there if the group loses a word.
spec fn is_seen_if_left(db: State, placed: Map<Text, SharedWord>, sight: Sight, id: Str) -> Bool {
  if not placed.has(id)
      and db.shared_words.row(id) is some(shared)
      and shared.group is some(group)
      and not is_hidden(db, shared) {
    sight.get(id) is some(seen_in)
      and (seen_in == group
        or every other, now in placed { group_of(db, other) != group or now.group == group })
  } else {
    true
  }
}
