// One meaning's words, in a tray for each group. A word is moved by dragging it or from its menu,
// and several by ticking them.
import browser
import icons { Icon }
import extra/sortable
import widgets/menus
import ../../share/moves { Judged, Move, Placement }
import ../../src/boards { BoardWord }
import ./steady_board { steady_board, word_drag }
import ./suggestion_list { SuggestionList }
import ./trays { Tray }

pub view GroupBoard(steady: steady_board) {
  // Each word as it was when it was ticked, so that the move is refused if it has changed since.
  var chosen = List<Judged>()
  live drag = word_drag(steady, on.drop: send([value]))

  fn choose(words: List<BoardWord>, is_chosen: Bool) {
    @chosen.retain(it => not words.any(word => word.judged.id == it.id))
    if is_chosen { @chosen += words.map(word => word.judged) }
  }

  fn send(step: List<Move>) {
    @chosen.retain(it => not moves.is_moving(step, it.id))
    steady.send(step)
  }

  if not steady.board.suggestions.is_empty() {
    <div class.gone={steady.are_suggestions_gone}>
      <SuggestionList
        board={steady.board}
        is_saving={steady.is_saving}
        on.accept={
          send(value)
          Window.focus("chosen")
        }
      />
    </div>
  }
  <ChosenBar
    count={@chosen.size}
    trays={steady.trays}
    on.move={send([Move { words: @chosen, placement: value }])}
    on.clear={@chosen = []}
  />
  <div class="trays">
    for index, tray in steady.trays key tray.label {
      <section class="tray" class.grouped={tray.placement is :beside(_)} aria-label={tray.label}>
        <div class="tray-heading">
          <h2>{tray.label}</h2>
          if not tray.words.is_empty() {
            <Tick
              label="Choose all in {tray.label}"
              is_chosen={tray.words.all(word => @chosen.any(it => it.id == word.judged.id))}
              on.choose={choose(tray.words, value)}
            >
              <small>"All"</small>
            </Tick>
          }
        </div>
        <sortable.Column
          class="tray-words"
          board={@drag.columns}
          index={index}
          label="Words in {tray.label}"
        >
          view row(word) {
            <WordCard
              word={word}
              gloss={steady.board.gloss}
              trays={steady.trays}
              is_moving={steady.is_moving(word)}
              is_gone={steady.is_gone(word)}
              is_chosen={@chosen.any(it => it.id == word.judged.id)}
              on.choose={choose([word], value)}
              on.move={send([Move { words: [word.judged], placement: value }])}
            />
          }
        </sortable.Column>
        <TrayHelp placement={tray.placement}/>
      </section>
    }
  </div>
}

view ChosenBar(count: Int, trays: List<Tray>, on.move: Placement, on.clear) {
  <div class="chosen-bar">
    <p id="chosen" role="status" tabindex="-1">
      if count == 0 {
        <span class="muted">"Tick words to move several."</span>
      } else {
        <strong>"{count.with_noun("word", "words")} chosen"</strong>
        <span class="muted wide-only">" · Press Enter on a tick to move them."</span>
      }
    </p>
    if count > 0 {
      // These buttons go once nothing is chosen, so the focus needs somewhere else to be.
      <button
        class="ghost"
        on.click={
          on.clear()
          Window.focus("chosen")
        }
      >
        "Clear"
      </button>
      <menus.Menu id="move-chosen" class="primary">
        view label() { "Move to…" }
        <Destinations
          trays={trays}
          on.move={
            on.move(value)
            Window.focus("chosen")
          }
        />
      </menus.Menu>
    }
  </div>
}

// Enter saves a keyboard the long way back to the bar's menu.
view Tick(label: Str, is_chosen: Bool, on.choose: Bool, children: view()) {
  <label class="tick">
    <input
      type="checkbox"
      aria-label={label}
      checked={is_chosen}
      on.change={on.choose(checked)}
      on.keydown.enter={
        event.prevent_default()
        menus.open_menu("move-chosen")
      }
    />
    children()
  </label>
}

view TrayHelp(placement: Placement) {
  if placement is :new_group {
    <small class="muted">"Drag a word here if it's related to none of the groups."</small>
  } else if placement is :ungrouped {
    <small class="muted">"A word here isn't compared yet."</small>
  } else if placement is :borrowed {
    <small class="muted">"A word that came from another language is never compared."</small>
  }
}

view WordCard(
  word: BoardWord,
  gloss: Str,
  trays: List<Tray>,
  is_moving: Bool,
  is_gone: Bool,
  is_chosen: Bool,
  on.choose: Bool,
  on.move: Placement,
) {
  <div class="word-card" class.moving={is_moving} class.gone={is_gone}>
    <Tick
      label="Choose {word.language} {word.judged.spelling}"
      is_chosen={is_chosen}
      on.choose={on.choose(value)}
    >
      <span>
        <span class="word">{word.judged.spelling}</span>
        <small class="detail">"{word.language} · {word.speaker}"</small>
        if not word.note.is_empty() { <small class="detail"><i>{word.note}</i></small> }
        if word.asked_as != gloss { <small class="detail">"Given for “{word.asked_as}”"</small> }
      </span>
    </Tick>
    <menus.Menu class="ghost icon small" aria-label="Move {word.language} {word.judged.spelling}">
      view label() { <Icon name={icons.arrow_right_left}/> }
      <Destinations
        trays={trays.filter(tray => not tray.words.has(word))}
        on.move={on.move(value)}
      />
    </menus.Menu>
  </div>
}

view Destinations(trays: List<Tray>, on.move: Placement) {
  for tray in trays key tray.label {
    <menus.MenuItem aria-label="To {tray.label}" on.click={on.move(tray.placement)}>
      {tray.label}
      if tray.placement is :beside(relative) {
        <span class="muted">"with {relative.spelling}"</span>
      }
    </menus.MenuItem>
  }
}
