// What a step on a meaning's board is made of. A step may arrive late, so it says what the linguist
// saw, in two parts. Each word that it names is a `Judged`, and has to be just as she saw it. Its
// `Sight` covers the words that it doesn't name, of which only their groups matter.

// A word as the linguist saw it.
pub data Judged { id: Text, spelling: Text, group: Int?, is_borrowed: Bool }

// A word waits until she has put it in a group or in "Borrowed".
pub fn is_waiting(group: Int?, is_borrowed: Bool) -> Bool { group is none and not is_borrowed }

pub fn Judged.is_waiting(self) -> Bool { is_waiting(@group, @is_borrowed) }

// A group is named by a word that's in it. Its number may be given to another group once its words
// have been withdrawn.
pub type Placement = ungrouped | borrowed | new_group | beside(Judged)

// Words that go to one place.
pub data Move { words: List<Judged>, placement: Placement }

pub fn is_moving(moves: [Move], id: Str) -> Bool {
  moves.any(move => move.words.any(word => word.id == id))
}

// The id of every word on her board, and the group that she took it to be in, counting her earlier
// steps that hadn't been answered yet.
pub type Sight = Map<Text, Int?>
