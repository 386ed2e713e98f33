// The trays that a board's words are sorted into.
import ../../share/moves { Placement }
import ../../src/boards { BoardWord }

// `placement` is what to send for a word that's put here.
pub data Tray { label: Text, placement: Placement, words: List<BoardWord> }

// The groups come after the words that wait, and before the trays for a new group and for loans.
pub fn trays_of(words: [BoardWord]) -> List<Tray> {
  var trays: List<Tray> = [
    Tray {
      label: "Not grouped",
      placement: :ungrouped,
      words: words.filter(word => word.judged.is_waiting()),
    },
  ]
  for group in Set.of(words.filter_map(word => word.judged.group).sorted()) {
    members = words.filter(word => word.judged.group == group)
    trays.push(Tray {
      label: "Group {group}",
      placement: :beside(members[0].judged),
      words: members,
    })
  }

  trays.push(Tray { label: "New group", placement: :new_group, words: [] })
  trays.push(Tray {
    label: "Borrowed",
    placement: :borrowed,
    words: words.filter(word => word.judged.is_borrowed),
  })

  trays
}
