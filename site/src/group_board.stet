// One meaning's words, in a tray for each group. A word is moved by dragging it or from its menu,
// and several by ticking them.
import browser
import icons { Icon }
import extra/sortable
import widgets/menus
import ../../share/moves { Judged, Move, Placement, Sight }
import ../../src/boards { Board, BoardWord }
import ../../src/groups
import ./suggestion_list { SuggestionList }

// `placement` is what to send for a word that's put here.
data Tray { label: Text, placement: Placement, words: List<BoardWord> }

// The groups come after the words that wait, and before the trays for a new group and for loans.
fn trays_of(words: [BoardWord]) -> List<Tray> {
  var trays: List<Tray> = [
    Tray {
      label: "Not grouped",
      placement: :ungrouped,
      words: words.filter(word => word.judged.is_waiting()),
    },
  ]
  for group in Set.of(words.filter_map(word => word.judged.group).sorted()) {
    members = words.filter(word => word.judged.group == group)
    trays.push(Tray {
      label: "Group {group}",
      placement: :beside(members[0].judged),
      words: members,
    })
  }

  trays.push(Tray { label: "New group", placement: :new_group, words: [] })
  trays.push(Tray {
    label: "Borrowed",
    placement: :borrowed,
    words: words.filter(word => word.judged.is_borrowed),
  })

  trays
}

// `board` has to stay the same from `on.hold(true)` to `on.hold(false)`, while she holds a word,
// since a drag knows a tray only by its position. What `latest` no longer has is drawn blank.
pub view GroupBoard(board: Board, sent: List<Move>, latest: Board, on.hold: Bool) {
  // Each word as it was when it was ticked, so that the move is refused if it has changed since.
  var chosen = List<Judged>()
  live trays = trays_of(board.words)
  live lists = @trays.map(tray => tray.words)
  live dragging = sortable.board(
    @lists,
    word => word.judged.id,
    word => word.judged.spelling,
    on.move: drop(value),
  )
  live is_holding = @dragging.holding is not none
  live still_shared = Set.of(latest.words.map(word => word.judged.id))

  task report_holding {
    restart on @is_holding

    on.hold(@is_holding)
  }

  fn choose(words: List<BoardWord>, is_chosen: Bool) {
    @chosen.retain(it => not words.any(word => word.judged.id == it.id))
    if is_chosen { @chosen += words.map(word => word.judged) }
  }

  fn send(moves: List<Move>) {
    @chosen.retain(it => not is_moved(moves, it.id))
    Server.groups.place(moves, sight_of(board.words, sent))
  }

  fn move_word(word: BoardWord, placement: Placement) {
    send([Move { words: [word.judged], placement }])
  }

  fn drop(move: sortable.Move<Text>) {
    word = board.words.first_where(it => it.judged.id == move.id) else return
    if move.to.list == move.from.list { return }

    // The word that names a group may have left it during the drag, and any that stayed will do.
    tray = @trays[move.to.list]
    stayed = tray.words.first_where(it => it.judged.group is not none and latest.words.has(it))
    move_word(
      word,
      if stayed is some(relative) { :beside(relative.judged) } else { tray.placement },
    )
  }

  if not board.suggestions.is_empty() {
    <div class.gone={board.suggestions != latest.suggestions}>
      <SuggestionList
        board={board}
        on.accept={
          send(value)
          Window.focus("chosen")
        }
      />
    </div>
  }
  <ChosenBar
    count={@chosen.size}
    trays={@trays}
    on.move={send([Move { words: @chosen, placement: value }])}
    on.clear={@chosen = []}
  />
  <div class="trays">
    for index, tray in @trays key tray.label {
      <section class="tray" class.grouped={tray.placement is :beside(_)} aria-label={tray.label}>
        <div class="tray-heading">
          <h2>{tray.label}</h2>
          if not tray.words.is_empty() {
            <Tick
              label="Choose all in {tray.label}"
              is_chosen={tray.words.all(word => @chosen.any(it => it.id == word.judged.id))}
              on.choose={choose(tray.words, value)}
            >
              <small>"All"</small>
            </Tick>
          }
        </div>
        <sortable.Column
          class="tray-words"
          board={@dragging}
          index={index}
          label="Words in {tray.label}"
        >
          view row(word) {
            <WordCard
              word={word}
              gloss={board.gloss}
              trays={@trays}
              is_moving={is_moved(sent, word.judged.id)}
              is_gone={not @still_shared.has(word.judged.id)}
              is_chosen={@chosen.any(it => it.id == word.judged.id)}
              on.choose={choose([word], value)}
              on.move={move_word(word, value)}
            />
          }
        </sortable.Column>
        <TrayHelp placement={tray.placement}/>
      </section>
    }
  </div>
}

fn is_moved(moves: [Move], id: Str) -> Bool {
  moves.any(move => move.words.any(word => word.id == id))
}

// A tab's steps are saved in order, so those that she has `sent` come before the next.
fn sight_of(words: [BoardWord], sent: [Move]) -> Sight {
  Map.of(words, word => {
    move = sent.first_where(it => it.words.has(word.judged))
      else return (word.judged.id, word.judged.group)
    (word.judged.id, if move.placement is :beside(relative) { relative.group } else { none })
  })
}

view ChosenBar(count: Int, trays: List<Tray>, on.move: Placement, on.clear) {
  <div class="chosen-bar">
    <p id="chosen" role="status" tabindex="-1">
      if count == 0 {
        <span class="muted">"Tick words to move several."</span>
      } else {
        <strong>"{count.with_noun("word", "words")} chosen"</strong>
        <span class="muted wide-only">" · Press Enter on a tick to move them."</span>
      }
    </p>
    if count > 0 {
      // These buttons go once nothing is chosen, so the focus needs somewhere else to be.
      <button
        class="ghost"
        on.click={
          on.clear()
          Window.focus("chosen")
        }
      >
        "Clear"
      </button>
      <menus.Menu id="move-chosen" class="primary">
        view label() { "Move to…" }
        <Destinations
          trays={trays}
          on.move={
            on.move(value)
            Window.focus("chosen")
          }
        />
      </menus.Menu>
    }
  </div>
}

// Enter saves a keyboard the long way back to the bar's menu.
view Tick(label: Str, is_chosen: Bool, on.choose: Bool, children: view()) {
  <label class="tick">
    <input
      type="checkbox"
      aria-label={label}
      checked={is_chosen}
      on.change={on.choose(checked)}
      on.keydown.enter={
        event.prevent_default()
        menus.open_menu("move-chosen")
      }
    />
    children()
  </label>
}

view TrayHelp(placement: Placement) {
  if placement is :new_group {
    <small class="muted">"Drag a word here if it's related to none of the groups."</small>
  } else if placement is :ungrouped {
    <small class="muted">"A word here isn't compared yet."</small>
  } else if placement is :borrowed {
    <small class="muted">"A word that came from another language is never compared."</small>
  }
}

view WordCard(
  word: BoardWord,
  gloss: Str,
  trays: List<Tray>,
  is_moving: Bool,
  is_gone: Bool,
  is_chosen: Bool,
  on.choose: Bool,
  on.move: Placement,
) {
  <div class="word-card" class.moving={is_moving} class.gone={is_gone}>
    <Tick
      label="Choose {word.language} {word.judged.spelling}"
      is_chosen={is_chosen}
      on.choose={on.choose(value)}
    >
      <span>
        <span class="word">{word.judged.spelling}</span>
        <small class="detail">"{word.language} · {word.speaker}"</small>
        if not word.note.is_empty() { <small class="detail"><i>{word.note}</i></small> }
        if word.asked_as != gloss { <small class="detail">"Given for “{word.asked_as}”"</small> }
      </span>
    </Tick>
    <menus.Menu class="ghost icon small" aria-label="Move {word.language} {word.judged.spelling}">
      view label() { <Icon name={icons.arrow_right_left}/> }
      <Destinations
        trays={trays.filter(tray => not tray.words.has(word))}
        on.move={on.move(value)}
      />
    </menus.Menu>
  </div>
}

view Destinations(trays: List<Tray>, on.move: Placement) {
  for tray in trays key tray.label {
    <menus.MenuItem aria-label="To {tray.label}" on.click={on.move(tray.placement)}>
      {tray.label}
      if tray.placement is :beside(relative) {
        <span class="muted">"with {relative.spelling}"</span>
      }
    </menus.MenuItem>
  }
}
