// The linguist's judgments of which words share an ancestor.
part proofs/groups

import calls
import server/backend { User }
import ../share/moves { Judged, Move, Placement, Sight }
import ./access
import ./state { SharedWord, State }
import ./terms { is_as_judged }

// One step on a meaning's board. Every move is made, or none is.
export mutation place(user: User, edit db: State, moves: List<Move>, sight: Sight) {
  claim if succeeds {
    every move in moves { is_made(move, old db, db) }
  }

  // Each new group is separate.
  claim if succeeds {
    every i, move in moves {
      every j, other in moves {
        if i != j and move.placement is :new_group {
          every a in move.words {
            every b in other.words { group_of(db, a.id) != group_of(db, b.id) }
          }
        }
      }
    }
  }

  // The step is about one meaning, and leaves the words that it doesn't move as they were judged.
  claim if succeeds {
    every move in moves {
      every word in move.words {
        every id: Text {
          if is_moved(moves, id) {
            meaning_of(old db, id) == meaning_of(old db, word.id)
          } else {
            is_left_as_judged(old db, db, meaning_of(old db, word.id), id)
          }
        }
      }
    }
  }

  // However late it arrives, it leaves no word in a group unless she saw that word, and takes none
  // away from a word that she didn't see with it.
  claim if succeeds {
    every move in moves {
      every word in move.words {
        every id: Text {
          if not is_moved(moves, id)
              and meaning_of(old db, id) == meaning_of(old db, word.id)
              and group_of(db, id) is some(group) {
            sight.get(id) is some(seen_in)
              and (seen_in == group or word.group != group or group_of(db, word.id) == group)
          }
        }
      }
    }
  }

  claim if moves.all(move => move.words.is_empty()) { identical(db, old db) }

  first = moves.first_where(move => not move.words.is_empty()) else return
  meaning_id = word_as_judged(db, user, first.words[0]).word.meaning_id
  groups = destinations(db, user, meaning_id, moves)
  placed = placed_words(db, user, meaning_id, moves, groups)
  check_rest_were_seen(db, meaning_id, placed, sight)
  ungroup_hidden_words(edit db, meaning_id)
  for id, shared in placed {
    invariant differs_only_in_groups(old db, db, user.id)
    invariant every other: Text {
      if placed.has(other) and not _rest.has(other) {
        db.shared_words.row(other) == placed.get(other)
      } else {
        is_left_as_judged(old db, db, meaning_id, other)
      }
    }

    db.shared_words.put(id, shared)
  }
}

// The group that each move's words go to.
fn destinations(db: State, user: User, meaning_id: Str, moves: [Move]) -> List<Int?> {
  claim if succeeds {
    result.size == moves.size and are_destinations(result, db, meaning_id, moves)
  }

  var groups = List<Int?>(), unused = first_unused_group(db, meaning_id)
  for i, move in moves {
    invariant groups.size == i and are_destinations(groups, db, meaning_id, moves)
    invariant are_unused_from(db, meaning_id, unused)
    invariant every group in groups {
      if group is some(number) { number < unused }
    }

    match move.placement {
      :ungrouped | :borrowed => groups.push(none)
      :new_group => {
        groups.push(unused)
        unused += 1
      }
      :beside(relative) => {
        group = word_on_board(db, user, meaning_id, relative).group
        if group is none { fail calls.invalid("That word isn't in a group.") }
        groups.push(group)
      }
    }
  }

  groups
}

// The words that a step moves, by id, as they'll be after it.
fn placed_words(
  db: State,
  user: User,
  meaning_id: Str,
  moves: [Move],
  groups: [Int?],
) -> Map<Text, SharedWord> {
  require groups.size == moves.size
  claim if succeeds {
    every i, move in moves {
      every word in move.words { is_placed(result, db, word, groups[i], move.placement) }
    }
  }

  claim if succeeds { are_moved_words(result, db, user.id, meaning_id, moves) }

  var placed = Map<Text, SharedWord>()
  for i, move in moves {
    invariant are_moved_words(placed, db, user.id, meaning_id, moves)
    invariant every j in 0..i {
      every it in moves[j].words { is_placed(placed, db, it, groups[j], moves[j].placement) }
    }

    for k, word in move.words {
      invariant are_moved_words(placed, db, user.id, meaning_id, moves)
      invariant every j in 0..i {
        every it in moves[j].words { is_placed(placed, db, it, groups[j], moves[j].placement) }
      }

      invariant every it in move.words[..k] { is_placed(placed, db, it, groups[i], move.placement) }

      shared = word_on_board(db, user, meaning_id, word)
      if placed.has(word.id) { fail calls.invalid("A word can only go to one place.") }
      placed[word.id] = SharedWord {
        ..shared,
        group: groups[i],
        is_borrowed: move.placement is :borrowed,
      }
    }
  }

  placed
}

// Its words were as the linguist saw them, and are now together, just where she put them.
spec fn is_made(move: Move, before: State, after: State) -> Bool {
  every word in move.words {
    is_as_judged(before, word)
      and group_of(after, word.id) == group_of(after, move.words[0].id)
      and after.shared_words.row(word.id)?.is_borrowed == (move.placement is :borrowed)
      and match move.placement {
        :ungrouped | :borrowed => group_of(after, word.id) is none
        :new_group => is_in_new_group(before, after, word.id)
        :beside(relative) => is_as_judged(before, relative)
          and relative.group is not none
          and group_of(after, word.id) == relative.group
          and meaning_of(after, word.id) == meaning_of(after, relative.id)
      }
  }
}

spec fn is_moved(moves: [Move], id: Str) -> Bool {
  any move in moves {
    any word in move.words { word.id == id }
  }
}

spec fn group_of(db: State, id: Str) -> Int? { db.shared_words.row(id)?.group }
spec fn meaning_of(db: State, id: Str) -> Text? { db.shared_words.row(id)?.word.meaning_id }

// The word is now in a group that no word for its meaning was in.
spec fn is_in_new_group(before: State, after: State, id: Str) -> Bool {
  group_of(after, id) is some(group) and every other: Text {
    if meaning_of(before, other) == meaning_of(before, id) { group_of(before, other) != group }
  }
}

// What a judgment does to a word that it doesn't name. That stays as it was, unless it's for the
// same meaning and the linguist can't see it. Its group would then say what she hasn't judged.
spec fn is_left_as_judged(before: State, after: State, meaning_id: Text?, id: Str) -> Bool {
  if before.shared_words.row(id) is some(was)
      and was.word.meaning_id == meaning_id
      and before.speakers.row((was.language_id, was.speaker_id))?.is_removed == true {
    after.shared_words.row(id) == (SharedWord { ..was, group: none })
  } else {
    after.shared_words.row(id) == before.shared_words.row(id)
  }
}

// Every word is as it was, apart from the groups and marks of those on this linguist's lists.
spec fn differs_only_in_groups(before: State, after: State, linguist_id: Str) -> Bool {
  every id: Text {
    after.shared_words.row(id) == before.shared_words.row(id)
      or (before.shared_words.row(id) is some(was)
        and after.shared_words.row(id) is some(now)
        and now == (SharedWord { ..was, group: now.group, is_borrowed: now.is_borrowed })
        and before.meanings.row(was.word.meaning_id) is some(meaning)
        and before.lists.row(meaning.list_id)?.linguist_id == linguist_id)
  }
}

// The linguist can't see a removed speaker's words.
fn is_hidden(db: State, shared: SharedWord) -> Bool {
  db.speakers.get((shared.language_id, shared.speaker_id))?.is_removed == true
}

// Once she regroups their meaning without them, hidden words have to be judged again. One that's
// borrowed stays so, since that says nothing of the rest.
fn ungroup_hidden_words(edit db: State, meaning_id: Str) {
  claim every id: Text { is_left_as_judged(old db, db, meaning_id, id) }

  words = db.shared_words.all_with_key(it => it.meaning, meaning_id).to_map()
  for id, shared in words {
    invariant every other: Text {
      if _rest.has(other) {
        db.shared_words.row(other) == (old db).shared_words.row(other)
      } else {
        is_left_as_judged(old db, db, meaning_id, other)
      }
    }

    if is_hidden(db, shared) {
      db.shared_words.put(id, SharedWord { ..shared, group: none })
    }
  }
}

// A step may arrive after a speaker has been let back in, or after a step from another screen.
fn check_rest_were_seen(db: State, meaning_id: Str, placed: Map<Text, SharedWord>, sight: Sight) {
  claim if succeeds {
    every id: Text {
      if meaning_of(db, id) == meaning_id { is_seen_if_left(db, placed, sight, id) }
    }
  }

  words = db.shared_words.all_with_key(it => it.meaning, meaning_id).to_map()
  for id, shared in words {
    invariant every other, _ in words {
      _rest.has(other) or is_seen_if_left(db, placed, sight, other)
    }

    if shared.group is none or placed.has(id) or is_hidden(db, shared) { continue }
    seen_in = sight.get(id)
      else fail calls.invalid("A grouped word has just come onto this board. Take another look.")
    if seen_in != shared.group and takes_from(db, placed, shared.group) {
      fail calls.invalid("Another word has just been put with one of those. Take another look.")
    }
  }
}

fn takes_from(db: State, placed: Map<Text, SharedWord>, group: Int?) -> Bool {
  placed.any((id, now) => now.group != group and db.shared_words.get(id)?.group == group)
}

fn word_as_judged(db: State, user: User, judged: Judged) -> SharedWord {
  shared = access.word_to_group(db, user, judged.id)
  if shared.word.spelling != judged.spelling {
    fail calls.invalid("A speaker has just respelled one of those words. Take another look.")
  }

  if shared.group != judged.group or shared.is_borrowed != judged.is_borrowed {
    fail calls.invalid("One of those words has just been moved. Take another look.")
  }

  shared
}

fn word_on_board(db: State, user: User, meaning_id: Str, judged: Judged) -> SharedWord {
  shared = word_as_judged(db, user, judged)
  if shared.word.meaning_id != meaning_id {
    fail calls.invalid("Only words for the same meaning can be grouped.")
  }

  shared
}

fn first_unused_group(db: State, meaning_id: Str) -> Int {
  claim are_unused_from(db, meaning_id, result)

  words = db.shared_words.all_with_key(it => it.meaning, meaning_id).values()
  (words.filter_map(shared => shared.group).max() else 0) + 1
}
