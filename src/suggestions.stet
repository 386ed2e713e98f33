// The moves that a meaning's board suggests. They're never saved, and accepting one is an ordinary
// step, which names the words that the linguist was shown.
import ../share/moves { Judged, Move }
import ./sounds { Alphabet, Pattern }

// A word on the board. Those that have the same pattern are alike.
pub data Candidate { word: Judged, pattern: Pattern }

pub fn candidates(words: [Judged], alphabet: Alphabet) -> List<Candidate> {
  claim result.map(it => it.word) == words

  words.map(word => Candidate { word, pattern: alphabet.pattern(word.spelling) })
}

spec fn with_pattern(board: [Candidate], pattern: Pattern) -> [Judged] {
  board.filter(it => it.pattern == pattern).map(it => it.word)
}

spec fn waits(word: Judged) -> Bool { word.group is none and not word.is_borrowed }

// Whether a set of alike words gets a suggestion.
spec fn is_due(alike: [Judged]) -> Bool {
  alike.size >= 2
    and (any word in alike { waits(word) })
    and (every word in alike { not word.is_borrowed })
    and every a in alike {
      every b in alike { a.group is none or b.group is none or a.group == b.group }
    }
}

spec fn is_suggestion_for(move: Move, alike: [Judged]) -> Bool {
  is_due(alike) and move.words == alike.filter(word => waits(word)) and match move.placement {
    :beside(reason) => alike.has(reason) and reason.group is not none
    :new_group => every word in alike { word.group is none }
    else => false
  }
}

// Each move is the suggestion for a set of alike words, and each set that's due one has it.
pub spec fn are_right(moves: [Move], board: [Candidate]) -> Bool {
  (every move in moves {
    any pattern: Pattern { is_suggestion_for(move, with_pattern(board, pattern)) }
  })
    and every pattern: Pattern {
      if is_due(with_pattern(board, pattern)) {
        any move in moves { is_suggestion_for(move, with_pattern(board, pattern)) }
      }
    }
}

pub fn among(board: [Candidate]) -> List<Move> {
  claim are_right(result, board)

  // Accepting them never undoes a judgment that the linguist has made.
  claim every move in result {
    every word in move.words { word.group is none and not word.is_borrowed }
  }

  var moves = List<Move>()
  sets = by_pattern(board)
  for pattern, alike in sets {
    invariant every move in moves {
      any done: Pattern { is_suggestion_for(move, with_pattern(board, done)) }
    }

    invariant every done: Pattern {
      if is_due(with_pattern(board, done)) and not _rest.has(done) {
        any move in moves { is_suggestion_for(move, with_pattern(board, done)) }
      }
    }

    prove alike == with_pattern(board, pattern)
    if for_alike(alike) is some(move) { moves.push(move) }
  }

  moves
}

fn by_pattern(board: [Candidate]) -> Map<Pattern, List<Judged>> {
  claim are_sorted_out(result, board)

  var sets = Map<Pattern, List<Judged>>()
  for i, candidate in board {
    invariant are_sorted_out(sets, board[..i])

    sets.get_or_insert(candidate.pattern, []).push(candidate.word)
  }

  sets
}

spec fn are_sorted_out(sets: Map<Pattern, List<Judged>>, board: [Candidate]) -> Bool {
  every pattern: Pattern {
    if sets.get(pattern) is some(alike) {
      alike == with_pattern(board, pattern)
    } else {
      with_pattern(board, pattern).is_empty()
    }
  }
}

// These are all the words on a board that are alike to one another. If the suggestion is to join a
// group, the word that names the group is the reason.
fn for_alike(alike: [Judged]) -> Move? {
  claim if result is some(move) { is_suggestion_for(move, alike) } else { not is_due(alike) }

  words = alike.filter(word => word.is_waiting())
  if words.is_empty() or alike.any(word => word.is_borrowed) { return none }
  if alike.first_where(word => word.group is not none) is some(reason) {
    if alike.any(word => word.group is not none and word.group != reason.group) { return none }
    return Move { words, placement: :beside(reason) }
  }

  if words.size >= 2 { Move { words, placement: :new_group } } else { none }
}
