// The moves that a meaning's board suggests. They're never saved, and accepting one is an ordinary
// step, which names the words that the linguist was shown.
import ./groups { Judged, Move }
import ./sounds { Alphabet, Pattern }

pub fn for_board(words: [Judged], alphabet: Alphabet) -> List<Move> {
  if not words.any(word => is_waiting(word)) { return [] }
  var sets = Map<Pattern, List<Judged>>()
  for word in words {
    sets.get_or_insert(alphabet.pattern(word.spelling), []).push(word)
  }

  sets.values().filter_map(alike => for_alike(alike))
}

// These are all the words on a board that are alike to one another. If the suggestion is to join a
// group, the word that names the group is the reason.
fn for_alike(alike: [Judged]) -> Move? {
  words = alike.filter(word => is_waiting(word))
  if words.is_empty() or alike.any(word => word.is_borrowed) { return none }
  if alike.first_where(word => word.group is not none) is some(reason) {
    if alike.any(word => word.group is not none and word.group != reason.group) { return none }
    return Move { words, placement: :beside(reason) }
  }

  if words.size >= 2 { Move { words, placement: :new_group } } else { none }
}

fn is_waiting(word: Judged) -> Bool { word.group is none and not word.is_borrowed }
