// One meaning's words, in a tray for each group. They're moved by dragging, or from a menu.
import icons { Icon }
import extra/sortable
import widgets/menus
import ../../src/groups { Board, BoardWord, Judged, Move, Placement }

// `placement` is what to send for a word that's put here.
data Tray { label: Text, placement: Placement, words: List<BoardWord> }

fn judged(word: BoardWord) -> Judged {
  Judged { id: word.id, spelling: word.spelling, group: word.group }
}

fn moving(words: [BoardWord], placement: Placement) -> List<Move> {
  [Move { words: words.map(judged), placement }]
}

// The first tray has the words that aren't grouped, and the last starts a new group.
fn trays_of(words: [BoardWord]) -> List<Tray> {
  var trays: List<Tray> = [
    Tray {
      label: "Not grouped",
      placement: :ungrouped,
      words: words.filter(word => word.group is none),
    },
  ]
  for group in Set.of(words.filter_map(word => word.group).sorted()) {
    members = words.filter(word => word.group == group)
    trays.push(Tray {
      label: "Group {group}",
      placement: :beside(judged(members[0])),
      words: members,
    })
  }

  trays.push(Tray { label: "New group", placement: :new_group, words: [] })
  trays
}

pub view GroupBoard(board: Board) {
  live trays = trays_of(board.words)
  live lists = @trays.map(tray => tray.words)
  live dragging =
    sortable.board(@lists, word => word.id, word => word.spelling, on.move: drop(value))

  fn drop(move: sortable.Move<Text>) {
    word = board.words.first_where(it => it.id == move.id) else return
    if move.to.list != move.from.list {
      Server.groups.place(moving([word], @trays[move.to.list].placement))
    }
  }

  <div class="trays">
    for index, tray in @trays key tray.label {
      <section class="tray" class.grouped={tray.placement is :beside(_)} aria-label={tray.label}>
        <h2>{tray.label}</h2>
        <sortable.Column
          class="tray-words"
          board={@dragging}
          index={index}
          label="Words in {tray.label}"
        >
          view row(word) {
            <WordCard word={word} gloss={board.gloss} trays={@trays}/>
          }
        </sortable.Column>
        <TrayHelp tray={tray}/>
      </section>
    }
  </div>
}

view TrayHelp(tray: Tray) {
  if tray.placement is :new_group {
    <small class="muted">"Drag a word here if it's related to none of the groups."</small>
  } else if tray.placement is :ungrouped {
    <small class="muted">"A word here isn't compared yet."</small>
    if tray.words.size > 1 {
      <button class="small" on.click={await Server.groups.place(moving(tray.words, :new_group))}>
        "Make these one group"
      </button>
    }
  }
}

view WordCard(word: BoardWord, gloss: Str, trays: List<Tray>) {
  live is_moving = Server.groups.place.pending.any(call => {
    call.args.moves.any(move => move.words.any(it => it.id == word.id))
  })

  <div class="word-card" class.moving={@is_moving}>
    <div>
      <span class="word">{word.spelling}</span>
      <small class="detail">"{word.language} · {word.speaker}"</small>
      if not word.note.is_empty() { <small class="detail"><i>{word.note}</i></small> }
      if word.asked_as != gloss { <small class="detail">"Given for “{word.asked_as}”"</small> }
    </div>
    <menus.Menu class="ghost icon small" aria-label="Move {word.language} {word.spelling}">
      view label() { <Icon name={icons.arrow_right_left}/> }
      for tray in trays if not tray.words.has(word) key tray.label {
        <menus.MenuItem
          aria-label="To {tray.label}"
          on.click={await Server.groups.place(moving([word], tray.placement))}
        >
          {tray.label}
          if tray.placement is :beside(relative) {
            <span class="muted">"with {relative.spelling}"</span>
          }
        </menus.MenuItem>
      }
    </menus.Menu>
  </div>
}
