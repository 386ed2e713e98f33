// Saves the linguist's steps, by which she says which words share an ancestor.
part proofs/groups

import calls
import server/backend { User }
import ../share/moves { Judged, Move, Placement, Sight }
import ./access
import ./state { SharedWord, State }
import ./terms { is_as_judged }

// Why a step is refused. `access.word_to_group` also refuses one that names a word that has been
// withdrawn or hidden, or that isn't on her list.
table Refusal    | message: Str {
  // A word that it names is no longer as it was `Judged`.
  respelled      | "A speaker has just respelled one of those words. Take another look."
  moved          | "One of those words has just been moved. Take another look."

  // A grouped word that it doesn't name is missing from its `Sight`, or has joined a group that it
  // takes a word from.
  unseen_word    | "A grouped word has just come onto this board. Take another look."
  unseen_partner | "Another word has just been put with one of those. Take another look."

  // It would make no sense on any board.
  two_meanings   | "Only words for the same meaning can be grouped."
  two_places     | "A word can only go to one place."
  no_group       | "That word isn't in a group."
}

fn refusal(why: Refusal) -> calls.CallError { calls.invalid(why.message) }

// One step on a meaning's board. Every move is made, or none is.
export mutation place(user: User, edit db: State, moves: List<Move>, sight: Sight) {
  claim if succeeds {
    every move in moves { is_made(move, old db, db) }
  }

  // Each new group is separate.
  claim if succeeds {
    every i, move in moves {
      every j, other in moves {
        if i != j and move.placement is :new_group {
          every a in move.words {
            every b in other.words { group_of(db, a.id) != group_of(db, b.id) }
          }
        }
      }
    }
  }

  // The step is about one meaning, and leaves the words that it doesn't move as they were judged.
  claim if succeeds {
    every move in moves {
      every word in move.words {
        every id: Text {
          if is_moved(moves, id) {
            meaning_of(old db, id) == meaning_of(old db, word.id)
          } else {
            is_left_as_judged(old db, db, meaning_of(old db, word.id), id)
          }
        }
      }
    }
  }

  // However late it arrives, it leaves no word in a group unless she saw that word, and takes none
  // away from a word that she didn't see with it.
  claim if succeeds {
    every move in moves {
      every word in move.words {
        every id: Text {
          if not is_moved(moves, id)
              and meaning_of(old db, id) == meaning_of(old db, word.id)
              and group_of(db, id) is some(group) {
            sight.get(id) is some(seen_in)
              and (seen_in == group or word.group != group or group_of(db, word.id) == group)
          }
        }
      }
    }
  }

  claim if moves.all(move => move.words.is_empty()) { identical(db, old db) }

  first = moves.first_where(move => not move.words.is_empty()) else return
  meaning_id = word_as_judged(db, user, first.words[0]).word.meaning_id

  // Unlike her board, this has the words of removed speakers.
  words = db.shared_words.all_with_key(it => it.meaning, meaning_id).to_map()
  groups = destinations(db, user, meaning_id, moves, first_unused_group(words))
  placed = placed_words(db, user, meaning_id, moves, groups)
  check_rest_were_seen(db, words, placed, sight)

  ungroup_hidden_words(edit db, meaning_id, words)
  for id, shared in placed {
    invariant differs_only_in_groups(old db, db, user.id)
    invariant every other: Text {
      if placed.has(other) and not _rest.has(other) {
        db.shared_words.row(other) == placed.get(other)
      } else {
        is_left_as_judged(old db, db, meaning_id, other)
      }
    }

    db.shared_words.put(id, shared)
  }
}

// ## The words that it names

// Returns the saved word, if it's still as she saw it.
fn word_as_judged(db: State, user: User, judged: Judged) -> SharedWord {
  shared = access.word_to_group(db, user, judged.id)
  if shared.word.spelling != judged.spelling { fail refusal(:respelled) }
  if shared.group != judged.group or shared.is_borrowed != judged.is_borrowed {
    fail refusal(:moved)
  }

  shared
}

fn word_on_board(db: State, user: User, meaning_id: Str, judged: Judged) -> SharedWord {
  shared = word_as_judged(db, user, judged)
  if shared.word.meaning_id != meaning_id { fail refusal(:two_meanings) }
  shared
}

fn first_unused_group(words: Map<Text, SharedWord>) -> Int {
  claim every _, shared in words {
    if shared.group is some(group) { group < result }
  }

  (words.map((_, shared) => shared.group).filter_map(group => group).max() else 0) + 1
}

// The group that each move's words go to.
fn destinations(
  db: State,
  user: User,
  meaning_id: Str,
  moves: [Move],
  first_unused: Int,
) -> List<Int?> {
  proved require are_unused_from(db, meaning_id, first_unused)
  claim if succeeds {
    result.size == moves.size and are_destinations(result, db, meaning_id, moves)
  }

  var groups = List<Int?>(), unused = first_unused
  for i, move in moves {
    invariant groups.size == i and are_destinations(groups, db, meaning_id, moves)
    invariant are_unused_from(db, meaning_id, unused)
    invariant every group in groups {
      if group is some(number) { number < unused }
    }

    match move.placement {
      :ungrouped | :borrowed => groups.push(none)
      :new_group => {
        groups.push(unused)
        unused += 1
      }
      :beside(relative) => {
        group = word_on_board(db, user, meaning_id, relative).group
        if group is none { fail refusal(:no_group) }
        groups.push(group)
      }
    }
  }

  groups
}

// The words that a step moves, by id, as they'll be after it.
fn placed_words(
  db: State,
  user: User,
  meaning_id: Str,
  moves: [Move],
  groups: [Int?],
) -> Map<Text, SharedWord> {
  require groups.size == moves.size
  claim if succeeds {
    every i, move in moves {
      every word in move.words { is_placed(result, db, word, groups[i], move.placement) }
    }
  }

  claim if succeeds { are_moved_words(result, db, user.id, meaning_id, moves) }

  var placed = Map<Text, SharedWord>()
  for i, move in moves {
    invariant are_moved_words(placed, db, user.id, meaning_id, moves)
    invariant every j in 0..i {
      every it in moves[j].words { is_placed(placed, db, it, groups[j], moves[j].placement) }
    }

    for k, word in move.words {
      invariant are_moved_words(placed, db, user.id, meaning_id, moves)
      invariant every j in 0..i {
        every it in moves[j].words { is_placed(placed, db, it, groups[j], moves[j].placement) }
      }

      invariant every it in move.words[..k] { is_placed(placed, db, it, groups[i], move.placement) }

      shared = word_on_board(db, user, meaning_id, word)
      if placed.has(word.id) { fail refusal(:two_places) }
      placed[word.id] = SharedWord {
        ..shared,
        group: groups[i],
        is_borrowed: move.placement is :borrowed,
      }
    }
  }

  placed
}

// ## The meaning's other words

// The linguist can't see a removed speaker's words.
fn is_hidden(db: State, shared: SharedWord) -> Bool {
  db.speakers.get((shared.language_id, shared.speaker_id))?.is_removed == true
}

// A step may arrive after a speaker has been let back in, or after a step from another screen.
fn check_rest_were_seen(
  db: State,
  words: Map<Text, SharedWord>,
  placed: Map<Text, SharedWord>,
  sight: Sight,
) {
  proved require every id, shared in words { db.shared_words.row(id) == shared }
  claim if succeeds {
    every id, _ in words { is_seen_if_left(db, placed, sight, id) }
  }

  for id, shared in words {
    invariant every other, _ in words {
      _rest.has(other) or is_seen_if_left(db, placed, sight, other)
    }

    if shared.group is none or placed.has(id) or is_hidden(db, shared) { continue }
    seen_in = sight.get(id) else fail refusal(:unseen_word)
    if seen_in != shared.group and takes_from(db, placed, shared.group) {
      fail refusal(:unseen_partner)
    }
  }
}

// Whether the step takes a word out of this group.
fn takes_from(db: State, placed: Map<Text, SharedWord>, group: Int?) -> Bool {
  placed.any((id, now) => now.group != group and db.shared_words.get(id)?.group == group)
}

// Once she regroups their meaning without them, hidden words have to be judged again. One that's
// borrowed stays so, since that says nothing of the rest.
fn ungroup_hidden_words(edit db: State, meaning_id: Str, words: Map<Text, SharedWord>) {
  proved require are_words_for(words, db, meaning_id)
  claim every id: Text { is_left_as_judged(old db, db, meaning_id, id) }

  for id, shared in words {
    invariant every other: Text {
      if _rest.has(other) {
        db.shared_words.row(other) == (old db).shared_words.row(other)
      } else {
        is_left_as_judged(old db, db, meaning_id, other)
      }
    }

    if is_hidden(db, shared) {
      db.shared_words.put(id, SharedWord { ..shared, group: none })
    }
  }
}
