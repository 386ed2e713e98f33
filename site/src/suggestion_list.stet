// A board's suggestions. Accepting sends back just the moves that are shown.
import icons { Icon }
import ../../share/moves { Judged, Move }
import ../../src/boards { Board, BoardWord }

// None can be accepted while a step `is_saving`, since they may be about words that it's moving.
pub view SuggestionList(board: Board, is_saving: Bool, on.accept: List<Move>) {
  <section class="card suggestions" aria-label="Suggestions">
    <div class="row">
      <h2><Icon name={icons.lightbulb}/>"Alike by your sound matches"</h2>
      if board.suggestions.size > 1 {
        <button class="small end" disabled={is_saving} on.click={on.accept(board.suggestions)}>
          "Accept all"
        </button>
      }
    </div>
    for move in board.suggestions key move.words[0].id {
      <div class="suggestion">
        <p>
          for i, word in move.words key word.id {
            if i > 0 { ", " }
            <Named word={word} words={board.words}/>
          }
          if move.placement is :beside(reason) and reason.group is some(group) {
            " → Group {group}, like " <Named word={reason} words={board.words}/>
          } else {
            " → a new group"
          }
        </p>
        <button
          class="small"
          aria-label="Accept for {move.words[0].spelling}"
          disabled={is_saving}
          on.click={on.accept([move])}
        >
          "Accept"
        </button>
      </div>
    }
  </section>
}

view Named(word: Judged, words: List<BoardWord>) {
  language = words.first_where(it => it.judged.id == word.id)?.language
    else panic("a suggestion names only words on its board")

  <span class="word">{word.spelling}</span>
  <small class="muted">" ({language})"</small>
}
