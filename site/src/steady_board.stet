// While the linguist holds a word, her board stays as it was when she lifted it. A drag knows a
// tray only by its position, so no tray may move under her hand, and nor may anything above them
// grow. Her drop is a step on that board, which the server refuses if it no longer fits.
import extra/sortable
import ../../share/moves { Move, Placement, Sight }
import ../../src/boards { Board, BoardWord }
import ../../src/groups
import ../../src/side_list { MeaningToGroup }
import ./trays { Tray, trays_of }

// What a meaning's screen is drawn from. `sent` has the moves that haven't been answered yet.
data Snapshot { board: Board, next: MeaningToGroup?, sent: List<Move> }

// Give this what the server last sent, and draw the screen from its `board` and its `next`.
pub helper steady_board(latest_board: Board, latest_next: MeaningToGroup?) {
  live latest = Snapshot {
    board: latest_board,
    next: latest_next,
    sent: Server.groups.place.pending.flat_map(call => copy call.args.moves),
  }

  var at_lift: Snapshot? = none
  live shown = @at_lift else @latest

  pub live board = @shown.board
  pub live next = @shown.next
  pub live trays = trays_of(@board.words)

  pub fn set_holding(is_holding: Bool) {
    @at_lift = if is_holding { @latest } else { none }
  }

  pub fn send(step: List<Move>) {
    Server.groups.place(step, sight_of(@board.words, @shown.sent))
  }

  pub fn is_moving(word: BoardWord) -> Bool { moves.is_moving(@shown.sent, word.judged.id) }

  // The rest follow the latest board even during a drag, so that a withdrawn word can turn blank at
  // once.
  live still_shared = Set.of(latest_board.words.map(word => word.judged.id))
  pub live are_suggestions_gone = @board.suggestions != latest_board.suggestions
  pub live is_saving = not @latest.sent.is_empty()

  pub fn is_gone(word: BoardWord) -> Bool { not @still_shared.has(word.judged.id) }

  // The word that names a group may have left it during the drag, and any that stayed will do.
  pub fn placement_in(tray: Tray) -> Placement {
    stayed =
      tray.words.first_where(it => it.judged.group is not none and latest_board.words.has(it))
    if stayed is some(relative) { :beside(relative.judged) } else { tray.placement }
  }
}

// Lets a board's words be dragged between its trays, and keeps it still meanwhile.
pub helper word_drag(steady: steady_board, on.drop: Move) {
  live lists = steady.trays.map(tray => tray.words)

  pub live columns = sortable.board(
    @lists,
    word => word.judged.id,
    word => word.judged.spelling,
    on.move: drop(value),
  )

  live is_holding = @columns.holding is not none

  task hold_still {
    restart on @is_holding

    steady.set_holding(@is_holding)
  }

  fn drop(drag: sortable.Move<Text>) {
    word = steady.board.words.first_where(it => it.judged.id == drag.id) else return
    if drag.to.list == drag.from.list { return }
    on.drop(Move {
      words: [word.judged],
      placement: steady.placement_in(steady.trays[drag.to.list]),
    })
  }
}

// A tab's steps are saved in order, so those that she has `sent` come before the next.
//
// Only the server knows a new group's number, so a word that's bound for one is given as in none.
// That says that she saw the word, and that it's no longer with any of this board's groups.
fn sight_of(words: [BoardWord], sent: [Move]) -> Sight {
  Map.of(words.map(word => word.judged), word => {
    move = sent.first_where(it => it.words.has(word)) else return (word.id, word.group)
    (word.id, if move.placement is :beside(relative) { relative.group } else { none })
  })
}
